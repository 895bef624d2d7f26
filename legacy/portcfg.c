#include "portcfg.h"

#include <stdlib.h>
#include <string.h>

static const char header[] = "#PORTS\n";

static int is_lead(unsigned char c) { return c >= 0x81 && c <= 0xfe; }
static int is_trail(unsigned char c) { return (c >= 0x40 && c <= 0x7e) || (c >= 0xa1 && c <= 0xfe); }

static void replace_name(portcfg_port *port, unsigned char *name, size_t size) {
  free(port->name);
  port->name = name;
  port->name_size = size;
}

portcfg_status portcfg_set_name(portcfg_port *port, const unsigned char *name, size_t size) {
  for (size_t i = 0; i < size; i++) {
    if (is_lead(name[i])) {
      if (++i == size || !is_trail(name[i])) return PORTCFG_BAD_NAME;
    } else if (name[i] < ' ' || name[i] > '~' || name[i] == '\\') {
      return PORTCFG_BAD_NAME;
    }
  }

  unsigned char *copy = malloc(size + 1);
  if (!copy) return PORTCFG_NO_MEMORY;
  if (size > 0) memcpy(copy, name, size);
  replace_name(port, copy, size);
  return PORTCFG_OK;
}

static portcfg_status escape_name(portcfg_port *port, portcfg_firmware firmware) {
  unsigned char *out = malloc(2 * port->name_size + 1);
  if (!out) return PORTCFG_NO_MEMORY;

  size_t size = 0;
  int is_second = 0;
  for (size_t i = 0; i < port->name_size; i++) {
    unsigned char c = port->name[i];
    if (c == '\\' && !(is_second && firmware == PORTCFG_V3)) out[size++] = '\\';
    if (c == '|' && !(is_second && firmware == PORTCFG_V2)) out[size++] = '\\';
    out[size++] = c;
    is_second = !is_second && is_lead(c);
  }

  replace_name(port, out, size);
  return PORTCFG_OK;
}

portcfg_status portcfg_save(portcfg_port *ports, size_t count, portcfg_firmware firmware, FILE *out) {
  fputs(header, out);
  for (size_t i = 0; i < count; i++) {
    portcfg_status status = escape_name(&ports[i], firmware);
    if (status != PORTCFG_OK) return status;
    fprintf(out, "%u|", (unsigned)ports[i].number);
    fwrite(ports[i].name, 1, ports[i].name_size, out);
    fprintf(out, "|%u\n", (unsigned)ports[i].vlan);
  }

  return ferror(out) ? PORTCFG_WRITE_FAILED : PORTCFG_OK;
}

static int parse_number(const unsigned char *digits, size_t size, uint16_t *number) {
  unsigned long value = 0;
  for (size_t i = 0; i < size; i++) {
    if (digits[i] < '0' || digits[i] > '9') return 0;
    value = value * 10 + (digits[i] - '0');
    if (value > UINT16_MAX) return 0;
  }

  *number = (uint16_t)value;
  return size > 0;
}

portcfg_status portcfg_read(const unsigned char *data, size_t size, portcfg_visitor *visit, void *context) {
  size_t header_size = sizeof header - 1;
  if (size < header_size || memcmp(data, header, header_size) != 0) return PORTCFG_OK;

  unsigned char *record = malloc(size); /* The record's fields, unescaped and end to end. */
  if (!record) return PORTCFG_NO_MEMORY;

  size_t used = 0, separators = 0, ends[2] = {0, 0}, line = 2, first_line = 2;
  int is_escaped = 0;
  for (size_t i = header_size; i < size; i++) {
    unsigned char c = data[i];
    if (c == '\n') line++;

    if (is_escaped) {
      record[used++] = c;
      is_escaped = 0;
    } else if (c == '\\') {
      is_escaped = 1;
    } else if (c == '|') {
      if (separators < 2) ends[separators] = used;
      separators++;
    } else if (c == '\n') {
      portcfg_port port;
      if (separators == 2 && parse_number(record, ends[0], &port.number) &&
          parse_number(record + ends[1], used - ends[1], &port.vlan)) {
        port.name = record + ends[0];
        port.name_size = ends[1] - ends[0];
        visit(context, first_line, &port);
      }
      used = separators = 0;
      first_line = line;
    } else {
      record[used++] = c;
    }
  }

  free(record);
  return PORTCFG_OK;
}
