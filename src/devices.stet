import ./setup { Counts }

// The cameras, their filter wheels and the mount. Each call returns once its work is done. Cameras
// and filters are numbered as the setup lists them.
pub port Devices {
  change_filter(camera: Size, filter: Size) within forever -> done
  expose(camera: Size, exposure: Duration) within forever -> done(start: Duration)
  read_out(camera: Size) within forever -> measured(Counts)
  move_mount() within forever -> done
}
