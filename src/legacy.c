// The C side of legacy.stet.
// files: legacy
// cc: -Ilegacy legacy/portcfg.c
#include <stdlib.h>
#include "portcfg.h"
#include "stet.h"

static const portcfg_firmware firmwares[] = {
  [Firmware_v1] = PORTCFG_V1,
  [Firmware_v2] = PORTCFG_V2,
  [Firmware_v3] = PORTCFG_V3,
};

static Bytes save(portcfg_port *ports, size_t count, Firmware firmware) {
  char *data;
  size_t size;
  FILE *out = open_memstream(&data, &size);
  // These can only fail for lack of memory.
  if (!out || portcfg_save(ports, count, firmwares[firmware], out) != PORTCFG_OK || fclose(out) != 0) abort();

  Bytes backup = stet_bytes(data, size);
  free(data);
  return backup;
}

static StetOutcome legacy_write(PortSettingList settings, FirmwareList saves, StetOutcome ok(Bytes result)) {
  portcfg_port *ports = stet_allocate(settings.size * sizeof *ports);
  portcfg_status status = PORTCFG_OK;
  for (size_t i = 0; i < settings.size && status == PORTCFG_OK; i++) {
    PortSetting setting = settings.data[i];
    ports[i] = (portcfg_port){.number = setting.number, .vlan = setting.vlan};
    status = portcfg_set_name(&ports[i], setting.name.data, setting.name.size);
  }
  if (status == PORTCFG_NO_MEMORY) abort();

  Bytes backup = {0};
  for (size_t i = 0; i < saves.size && status == PORTCFG_OK; i++) backup = save(ports, settings.size, saves.data[i]);

  for (size_t i = 0; i < settings.size; i++) free(ports[i].name);
  return status == PORTCFG_OK ? ok(backup) : fail_with_NameRefused((NameRefused){0});
}

static void collect(void *context, size_t line, const portcfg_port *port) {
  OldReadingList *readings = context;
  PortSetting setting = {.number = port->number, .name = stet_bytes(port->name, port->name_size), .vlan = port->vlan};
  stet_push(readings, (OldReading){.line_number = line, .setting = setting});
}

static OldReadingList legacy_read(Bytes backup) {
  OldReadingList readings = {0};
  if (portcfg_read(backup.data, backup.size, collect, &readings) == PORTCFG_NO_MEMORY) abort();
  return readings;
}
