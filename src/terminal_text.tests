test "a terminal is known by its device numbers" {
  drivers = parse_drivers("""
    /dev/tty             /dev/tty        5       0 system:/dev/tty
    usb serial           /dev/ttyUSB   188 0-511 serial
    unknown              /dev/tty        4 1-63 console
    """)
  numbers = [(5, 0), (5, 1), (188, 0), (188, 511), (188, 512), (4, 0), (1, 3)]
  expect numbers.filter(((major, minor)) => drivers.any(driver => driver.has(major, minor)))
    == [(5, 0), (188, 0), (188, 511)]
}

const mounts = """
  28 32 0:9 / /dev rw,relatime shared:2 - devtmpfs udev rw,mode=755
  31 28 0:28 / /dev/pts rw,relatime - devpts devpts rw,mode=600
  32 2 254:0 / / rw,relatime - ext4 /dev/sda rw
  40 39 0:300 / /dev rw,nosuid - tmpfs tmpfs rw
  41 40 0:9 /ttyUSB0 /dev/imu rw - devtmpfs udev rw
  """

expect [28, 31, 32, 40, 41, 14].map(id => find_mount(mounts, id))
  == [:devices(9), :pseudo_terminals, :other, :devices(0x10_002c), :devices(9), :other]
