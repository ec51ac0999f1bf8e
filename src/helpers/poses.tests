// Draws a mobile by itself at any tilts, and reads it back, for the picture's and the labels'
// tests.
import extra/tui { Frame }
import ../layout { Layout }
import ../mobile { Load, Weight }
import ../picture { Picture, Pivot }
import ../swing { Tilt }
import ./reading { SeenMobile, read_mobile }
import ./samples { branching }

// `size` is the columns and rows of the air that the mobile hangs in.
pub data Pose { whole: Load, hung: [Weight?], tilts: [Tilt], size: (Int, Int) }

// Returns the picture, and where each rod is in it.
pub fn Pose.draw(self) -> (Frame, List<Pivot>) {
  layout = Layout.of(@whole, @size.0, @size.1) else panic("it doesn't fit")
  var frame = Frame.new(@size)
  pivots = Picture { layout, hung: @hung, tilts: @tilts }.draw(edit frame, @whole)
  (frame, pivots)
}

// Expects the frame to show this mobile, with its weights and its dips, and returns what was read.
// If the frame has labels, `bare` is the picture without them.
pub fn Pose.read_back(self, frame: Frame, bare: Frame? = none) -> SeenMobile {
  seen = read_mobile(frame, 0, frame.rows, bare)
  expect seen.whole == @whole and seen.hung == @hung
  for at, rod in seen.rods {
    expect (rod.dip == :left) == (@tilts[at] < 0) and (rod.dip == :right) == (@tilts[at] > 0)
  }

  seen
}

// Returns every way for the rods to tilt as far as they can, with each to the left or to the right.
pub fn steepest_tilts(whole: Load) -> List<List<Tilt>> {
  var ways: List<List<Tilt>> = [[]]
  for _ in whole.rods() {
    ways = ways.flat_map(tilts => [tilts + [-100], tilts + [100]])
  }

  ways
}

test "two rods can tilt in four ways" {
  expect steepest_tilts(:rod(branching())) == [[-100, -100], [-100, 100], [100, -100], [100, 100]]
}
