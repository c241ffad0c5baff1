import ./setup { Counts }

// The cameras, their filter wheels and the mount. Each call returns once its work is done. Cameras
// and filters are numbered as the setup lists them.
pub port Devices {
  change_filter(camera: Size, filter: Size) within forever -> done

  // Time passes after the planner's choice, so a camera looks again as it opens its shutter. If the
  // exposure would now end after sunrise, the shutter stays closed.
  expose(camera: Size, exposure: Duration) within forever -> done(start: Duration) | too_late
  read_out(camera: Size) within forever -> measured(Counts)
  move_mount() within forever -> done
}
