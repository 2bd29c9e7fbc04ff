// Splits regions whose legs would add too many points, and checks the memory taken.
import ellipsoid { Ellipsoid, Region }
import unix
import ../tests/regions { fiji, fiji_holes }

fn check_refused(region: Region, spacing: F64) {
  pieces = Ellipsoid.wgs84().split_region(region, spacing) catch :too_many_points { return }
  panic("a spacing of {spacing} gave {pieces.size} pieces")
}

fn main() -> u8 {
  check_refused(Region(fiji()), 0.0388)
  check_refused(Region(fiji(), fiji_holes()[..1]), 0.04)  // The outer ring alone would fit.
  check_refused(Region(fiji(), fiji_holes()), 0.055)      // So would it with either hole.

  :ok(_, _, bytes) = Process.resource_usage() else panic("the peak memory can't be read")
  Console.print("the refusals peak at {bytes / 1_000_000} MB")
  if bytes < 50_000_000 { 0 } else { 1 }
}
