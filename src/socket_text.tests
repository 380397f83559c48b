expect parse_descriptor("pos:\t0\nflags:\t02000002\nmnt_id:\t14\nino:\t4533\n")
  == Descriptor { mount: 14, inode: 4533 }

expect parse_descriptor("mnt_id:\t28\nino:\t85\ntty-index:\t4\n")?.master_of == 4
expect parse_descriptor("pos:\t0\nflags:\t02\nmnt_id:\t14\n") is none

const picked = PickedPorts { low: 32768, high: 60999 }

expect parse_picked_ports("32768\t60999\n") == picked

test "the two ends of a TCP connection are told apart" {
  text = """
    sl  local_address rem_address   st tx_queue rx_queue tr tm->when retrnsmt   uid  timeout inode
    0: 0100007F:1F90 0100007F:C350 01 00000000:00000000 00:00000000 00000000  0  0 12 1 0 20
    1: 00000000:1F90 00000000:0000 0A 00000000:00000000 00:00000000 00000000  0  0 11 1 0 100
    2: 0100007F:C350 0100007F:1F90 01 00000000:00000000 00:00000000 00000000  0  0 13 1 0 20
    """
  expect parse_internet_table(text, :tcp, picked) == Map.of_pairs([
    (11, Link { protocol: :tcp, side: :listening, address: "00000000:1F90" }),
    (12, Link { protocol: :tcp, side: :accepted, address: "0100007F:1F90" }),
    (13, Link { protocol: :tcp, side: :outgoing, address: "0100007F:1F90" }),
  ])
}

test "a port is left out only if it's a picked one of UDP" {
  text = """
    0: 00000000:7FFF 00000000:0000 07 00000000:00000000 00:00000000 00000000  0  0 11 2 0 0
    1: 00000000:8000 00000000:0000 07 00000000:00000000 00:00000000 00000000  0  0 12 2 0 0
    2: 0100007F:C350 0100007F:EE47 01 00000000:00000000 00:00000000 00000000  0  0 13 2 0 0
    3: 0100007F:C351 0100007F:EE48 01 00000000:00000000 00:00000000 00000000  0  0 14 2 0 0
    """
  expect parse_internet_table(text, :udp, picked).map((_, link) => link.address)
    == ["00000000:7FFF", "", "0100007F", "0100007F:EE48"]
  expect parse_internet_table(text, :tcp, picked).map((_, link) => link.address)
    == ["00000000:7FFF", "00000000:8000", "0100007F:EE47", "0100007F:EE48"]
}

test "the two ends of a Unix connection are told apart" {
  text = """
    Num       RefCount Protocol Flags    Type St Inode Path
    00000000: 00000002 00000000 00010000 0001 01   21 /run/rov bus
    00000000: 00000003 00000000 00000000 0001 03   22 /run/rov bus
    00000000: 00000003 00000000 00000000 0001 03   23
    """
  expect parse_unix_table(text) == Map.of_pairs([
    (21, Link { protocol: :unix, side: :listening, address: "/run/rov bus" }),
    (22, Link { protocol: :unix, side: :accepted, address: "/run/rov bus" }),
    (23, Link { protocol: :unix, side: :outgoing }),
  ])
}
