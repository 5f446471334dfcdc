// The ferries. Their decks are all one size, and differ in their ramps and in what's in the way.
import json { Json }
import ./geometry { Heading, Square }

pub const columns = 8
pub const rows = 6

// A ramp's lanes are columns if it's on a side of the ship, and rows if it's at an end.
pub data Ramp { side: Heading, first_lane: Int, last_lane: Int }

pub const stern_ramp = Ramp { side: :west, first_lane: 1, last_lane: 4 }

pub type Deck = puffin | selkie | fulmar
pub Deck is Json

pub table Deck.title(self) -> Str {
  :puffin => "Puffin"
  :selkie => "Selkie"
  :fulmar => "Fulmar"
}

pub table Deck.exit_ramp(self) -> Ramp {
  :puffin => Ramp { side: :north, first_lane: 5, last_lane: 6 }
  :selkie => Ramp { side: :south, first_lane: 4, last_lane: 5 }
  :fulmar => Ramp { side: :north, first_lane: 6, last_lane: 7 }
}

// Whether a funnel stands on this square.
pub fn Deck.is_fixture(self, square: Square) -> Bool {
  match self {
    :puffin => false
    :selkie => square.x == 5 and square.y == 2
    :fulmar => square.y == 3 and 3 <= square.x <= 4
  }
}

pub fn is_aboard(square: Square) -> Bool { 0 <= square.x < columns and 0 <= square.y < rows }

pub fn deck_squares() -> List<Square> {
  claim every square: Square { result.has(square) == is_aboard(square) }

  List.filled_by(columns * rows, i => Square { x: i % columns, y: i / columns })
}

// Whether a vehicle could park on this square, if nobody else had.
pub fn Deck.is_floor(self, square: Square) -> Bool { is_aboard(square) and not @is_fixture(square) }

// A ramp's lanes run on from the edge of the deck, across the quay.
pub fn Ramp.has(self, square: Square) -> Bool {
  (is_outside, lane) = match @side {
    :east => (square.x >= columns, square.y)
    :south => (square.y >= rows, square.x)
    :west => (square.x < 0, square.y)
    :north => (square.y < 0, square.x)
  }

  is_outside and @first_lane <= lane <= @last_lane
}

pub spec fn Ramp.is_foot(self, square: Square) -> Bool {
  @has(square) and -1 <= square.x <= columns and -1 <= square.y <= rows
}

// The ramp's squares that touch the deck.
pub fn Ramp.foot(self) -> List<Square> {
  claim every square: Square {
    if @is_foot(square) { result.has(square) }
  }

  squares = List.filled_by(@last_lane - @first_lane + 1, i => match @side {
    :east => Square { x: columns, y: @first_lane + i }
    :south => Square { x: @first_lane + i, y: rows }
    :west => Square { x: -1, y: @first_lane + i }
    :north => Square { x: @first_lane + i, y: -1 }
  })

  prove every square: Square {
    lane = if @side.is_lengthwise() { square.y } else { square.x }
    if @is_foot(square) { squares[lane - @first_lane] == square }
  }

  squares
}

// Vehicles leave by another side than the one that they came in at.
claim every deck: Deck { deck.exit_ramp().side != stern_ramp.side }
