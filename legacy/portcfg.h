/* portcfg: the appliance's old code for writing and reading port backups.
 *
 * Its faults are kept on purpose, since a repair is judged by replaying them.
 *
 * A backup is the line "#PORTS", and then a line "NUMBER|NAME|VLAN" for each port. Every line ends
 * with LF. Names are in Big5. Nothing records which firmware saved the file, or how often.
 */
#ifndef PORTCFG_H
#define PORTCFG_H

#include <stddef.h>
#include <stdint.h>
#include <stdio.h>

/* Every firmware puts a backslash before a single-byte '\' or '|'. They differ when that byte is
 * the second half of a character. */
typedef enum {
  PORTCFG_V1, /* Knows nothing of Big5, and escapes both. */
  PORTCFG_V2, /* Spares a second byte of '|', but still escapes '\'. */
  PORTCFG_V3  /* Spares a second byte of '\', but escapes '|' again. */
} portcfg_firmware;

typedef enum {
  PORTCFG_OK,
  PORTCFG_BAD_NAME,
  PORTCFG_NO_MEMORY,
  PORTCFG_WRITE_FAILED
} portcfg_status;

typedef struct {
  uint16_t number;
  unsigned char *name;
  size_t name_size;
  uint16_t vlan;
} portcfg_port;

/* Names a port, as the setup page does. A name has whole Big5 characters, and printable ASCII other
 * than the backslash. port->name is NULL or an earlier name, and the caller frees the new one. */
portcfg_status portcfg_set_name(portcfg_port *port, const unsigned char *name, size_t size);

/* Writes a backup. It escapes the live names and never restores them, so each save adds a layer of
 * backslashes to the last. */
portcfg_status portcfg_save(portcfg_port *ports, size_t count, portcfg_firmware firmware, FILE *out);

/* Receives a port and the line that it began on, counted from 1. The name lasts until it returns. */
typedef void portcfg_visitor(void *context, size_t line, const portcfg_port *port);

/* Reads a backup, and silently skips any record that it doesn't understand. It knows nothing of
 * Big5, and removes one layer of backslashes however many there are. */
portcfg_status portcfg_read(const unsigned char *data, size_t size, portcfg_visitor *visit, void *context);

#endif
