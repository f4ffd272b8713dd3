// Sorts travel times into bands, and gives each cell its shade.
import ./terrain { Ground, Minutes, Terrain }
import ./travel { Arrival }

pub type Positive = Int where it >= 1, "must be at least 1"

// There are `count` bands of `width` minutes, and the last has no end.
pub data Bands { width: Positive, count: Positive }

// What the picture shows in a cell. Every case but `band` is unreachable.
pub type Shade = band(Int) | cut_off | water | cliff | closed

pub fn Bands.index(self, minutes: Minutes) -> Int {
  claim result == min(minutes / @width, @count - 1)

  // The legend never misleads: the time lies in the range that the band stands for.
  claim 0 <= result < @count and result * @width <= minutes
  claim result == @count - 1 or minutes < (result + 1) * @width

  min(minutes / @width, @count - 1)
}

// The times that a band stands for, as the legend words them.
pub fn Bands.label(self, index: Int) -> Text {
  require 0 <= index < @count

  first = i128(index) * i128(@width)
  if index == @count - 1 { return "{first}+ min" }
  if @width == 1 { "{first} min" } else { "{first}–{first + i128(@width) - 1} min" }
}

pub fn Bands.shades(self, terrain: Terrain, arrivals: [Arrival?]) -> List<Shade> {
  require arrivals.size == terrain.cells.size

  claim result.size == arrivals.size
  claim every cell in 0..arrivals.size {
    match arrivals[cell] {
      some(arrival) =>
        result[cell] is :band(index) and index == min(arrival.minutes / @width, @count - 1)
      none => result[cell] is not :band(_)
        and (result[cell] is :water) == (terrain.cells[cell] is :water)
        and (result[cell] is :cliff) == (terrain.cells[cell] is :cliff)
        and (result[cell] is :closed) == (terrain.cells[cell] is :closed)
    }
  }

  List.filled_by(arrivals.size, cell => @shade(terrain.cells[cell], arrivals[cell]))
}

fn Bands.shade(self, ground: Ground, arrival: Arrival?) -> Shade {
  if arrival is some(reached) { return :band(@index(reached.minutes)) }
  match ground {
    :land(_) => :cut_off
    :water => :water
    :cliff => :cliff
    :closed => :closed
  }
}
