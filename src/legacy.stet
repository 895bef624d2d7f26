// The old C module in legacy/. The glue in legacy.c answers this port.

pub type Firmware = v1 | v2 | v3

pub data PortSetting { number: u16, name: List<u8>, vlan: u16 }
pub data OldReading { line_number: Int, setting: PortSetting }

// The appliance's setup page wouldn't have accepted a name.
pub data NameRefused {}

pub port Legacy {
  // Types these settings into a new appliance, saves once under each firmware in turn, and returns
  // the last backup.
  write(settings: [PortSetting], saves: [Firmware]) readonly -> List<u8> fails NameRefused
    require saves.size > 0

  // Returns the ports that the old reader finds. It leaves out those that it can't read.
  read(backup: [u8]) readonly -> List<OldReading>
}
