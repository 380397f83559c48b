stet 55 sha384:26ddffcae810c9e652173bd82c143449b901fbec22662ef3d37be99e9c436ea6b13803723d2f2c6d0cbd96cded67af8a

// All that this program may access. If its code needs more, stet check says what to add.
limits src/main.stet
  may read /proc, /dev
  may edit $--log
  may run anything
  only src/procfs, src/devfs may use files
  only src/signals may use ProcessControl
  only src/linux, src/tree may use src/signals.send
  only src/pause may use src/bench.Bench.freeze
  only src/pause may use src/bench.Bench.thaw
  only src/round may use src/bench.run_check
