// Finding room for the names beside a plot's dots.

// A rectangle, in pixels from the plot's top left corner.
pub data Area { left: F64, top: F64, right: F64, bottom: F64 }

fn Area.overlaps(self, other: Area) -> Bool {
  @left < other.right and other.left < @right and @top < other.bottom and other.top < @bottom
}

fn Area.contains(self, other: Area) -> Bool {
  @left <= other.left and other.right <= @right and @top <= other.top and other.bottom <= @bottom
}

// The staircase leaves a dot that's on it upward and to the right, so its name avoids those sides.
pub data Dot { x: F64, y: F64, name: Text, is_on_staircase: Bool = false }

const dot_room = 9.0
const line_height = 13.0
const letter_width = 6.6  // This is an estimate, since the text isn't drawn yet.

// Returns where each dot's name goes, or none if there's no room. Earlier dots choose first.
pub fn place(dots: [Dot], frame: Area) -> List<Area?> {
  var taken = dots.map(dot => centered(dot.x, dot.y, 2.0 * dot_room, 2.0 * dot_room))
  var places = List<Area?>()
  for dot in dots {
    free = choices(dot).first_where(area => {
      frame.contains(area) and not taken.any(other => other.overlaps(area))
    })

    if free is some(area) { taken.push(area) }
    places.push(free)
  }

  places
}

// The places round a dot, with the easiest to read first.
fn choices(dot: Dot) -> List<Area> {
  width = F64(dot.name.char_count()) * letter_width
  (across, up) = (width / 2.0 + dot_room + 2.0, line_height / 2.0 + dot_room + 1.0)
  aside = across - dot_room
  var offsets: List<(F64, F64)> = [(across, 0.0), (-across, 0.0), (0.0, -up), (0.0, up)]
  if dot.is_on_staircase { offsets = [(-across, 0.0), (0.0, up)] }
  offsets.extend([(-aside, up), (aside, up), (aside, -up), (-aside, -up)])
  offsets.map(((x, y)) => centered(dot.x + x, dot.y + y, width, line_height))
}

fn centered(x: F64, y: F64, width: F64, height: F64) -> Area {
  Area {
    left: x - width / 2.0,
    top: y - height / 2.0,
    right: x + width / 2.0,
    bottom: y + height / 2.0,
  }
}
