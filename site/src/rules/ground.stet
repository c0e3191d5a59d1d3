// What stands on each square of a yard.
import ./grid { Spot }

pub type Square = snow | gap | block(Char) | tree | snowman | fence

pub data Ground { rows: List<List<Square>> }

pub fn Ground.of_snow(width: Size, height: Size) -> Ground {
  Ground { rows: List.filled(height, List.filled(width, Square.snow)) }
}

pub fn Ground.width(self) -> Int { @rows.first()?.size else 0 }
pub fn Ground.height(self) -> Int { @rows.size }

// Everything outside the yard counts as fence.
pub fn Ground.at(self, spot: Spot) -> Square {
  row = @rows.get(spot.y) else return :fence
  row.get(spot.x) else :fence
}

// Whether the dog may be on this square.
pub fn Ground.is_open(self, spot: Spot) -> Bool { @at(spot) is :snow | :gap }

// Whether this square is one letter of a word.
pub fn Ground.is_tile(self, spot: Spot) -> Bool { @at(spot) is :gap | :block(_) }

// Lists the squares inside the fence, in reading order.
pub fn Ground.spots(self) -> List<Spot> {
  claim every spot: Spot { result.has(spot) or @at(spot) == :fence }

  var spots = List<Spot>()
  for y, row in @rows {
    for x in 0..row.size {
      invariant every spot: Spot {
        if (spot.y, spot.x) < (y, x) { spots.has(spot) or @at(spot) == :fence }
      }

      spots.push(Spot { x, y })
    }
  }

  spots
}
