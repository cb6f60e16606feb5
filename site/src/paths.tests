import ./cell { from_sketch }

expect body_path(from_sketch(".##/..#")) == "M116 16h168v68h-168zM216 16h68v168h-68z"
expect body_path(from_sketch("##/##")).starts_with("M16 16h168v168")

expect border_path(from_sketch("##"))
  == "M0 0h100M0 100h100M0 0v100M100 0h100M100 100h100M200 0v100"
