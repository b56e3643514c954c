// Where the tables and seats go in the drawing of a room. The middle of the top wall is at (0, 0).
import math
import ../rules/party { Seats }

const seats_per_table = 8
const table_spacing = 78.0
const seat_distance = 27.0
const stage_depth = 40.0
const margin = 10.0
const queue_spacing = 20.0

pub data Point { x: F64, y: F64 }
pub data Floor { width: F64, depth: F64, tables: List<Point>, seats: List<Point> }

// One of `count` points that are evenly spaced round a center, clockwise from the top.
pub fn around(center: Point, radius: F64, index: Int, count: Int) -> Point {
  angle = 2.0 * math.pi * F64(index) / F64(count)
  Point { x: center.x + radius * angle.sin(), y: center.y - radius * angle.cos() }
}

pub fn Floor.new(seat_count: Seats) -> Floor {
  table_count = seat_count.ceil_div(seats_per_table)
  columns = (F64(table_count) * 1.5).sqrt().ceil().to_int_clamped(1, table_count)
  tables = List.filled_by(table_count, index => {
    row = index / columns
    in_row = min(columns, table_count - row * columns)
    Point {
      x: centered(index % columns, in_row) * table_spacing,
      y: stage_depth + (F64(row) + 0.5) * table_spacing,
    }
  })

  var seats = List<Point>()
  for index, center in tables {
    share = (seat_count - seats.size).ceil_div(table_count - index)
    for seat in 0..share { seats.push(around(center, seat_distance, seat, share)) }
  }

  Floor {
    width: F64(max(columns, 2)) * table_spacing + 2.0 * margin,
    depth: stage_depth + F64(table_count.ceil_div(columns)) * table_spacing + margin,
    tables,
    seats,
  }
}

// A place for each of this many people. When the seats run out, the rest stand outside the door.
pub fn Floor.places(self, people: Int) -> List<Point> {
  per_row = (@width / queue_spacing).to_int_clamped(1, 100)
  List.filled_by(people, index => {
    if index < @seats.size { return @seats[index] }
    (row, column) = ((index - @seats.size) / per_row, (index - @seats.size) % per_row)
    in_row = min(per_row, people - @seats.size - row * per_row)
    Point { x: centered(column, in_row) * queue_spacing, y: @depth + F64(row + 1) * queue_spacing }
  })
}

fn centered(index: Int, count: Int) -> F64 { F64(index) - F64(count - 1) / 2.0 }

test "every seat is inside the walls, everyone else is outside, and nobody overlaps" {
  seat_count = Seats(each(1, 8, 9, 12, 25, 80, 333))
  floor = Floor(seat_count)
  places = floor.places(seat_count + 30)
  expect floor.seats.size == seat_count
  for index, place in places {
    expect place.x.abs() < floor.width / 2.0 and (place.y < floor.depth) == (index < seat_count)
    expect places[..index].all(other => (other.x - place.x).hypot(other.y - place.y) > 17.0)
  }
}
