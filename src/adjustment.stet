// Spreads an acceptable miss: the angles' equally, and then the position's by the compass rule,
// which gives each leg a share in proportion to its length.
import ./closure { Vector, arrives_at, is_within_tolerance }
import ./shares
import ./traverse { Traverse }

// There's a correction for each angle and each leg, and a place for each station.
pub data Adjustment { angles: List<Int>, east: List<Int>, north: List<Int>, places: List<Vector> }

pub fn adjust(traverse: Traverse) -> Adjustment {
  proved require is_within_tolerance(traverse)
  claim result.angles == closure.angle_corrections(traverse)
  claim result.east.size == traverse.distances.size and result.north.size == traverse.distances.size
  claim result.places.size == traverse.distances.size + 1

  // The corrections remove exactly the miss.
  claim result.angles.sum() == -(closure.angle_miss(traverse) else 0)
  claim result.east.sum() == -closure.position_miss(traverse, result.angles).east
  claim result.north.sum() == -closure.position_miss(traverse, result.angles).north

  // The compass rule: the legs up to each station take their length's part of the miss.
  claim every station in 0..=traverse.distances.size {
    miss = closure.position_miss(traverse, result.angles)
    walked = traverse.distances[..station].sum()
    length = traverse.distances.sum()
    shares.is_nearest(result.east[..station].sum(), -miss.east, walked, length)
      and shares.is_nearest(result.north[..station].sum(), -miss.north, walked, length)
  }

  // The known points, and the known direction, stay as they are.
  claim result.places[0] == Vector.of(traverse.start)
  claim result.places[traverse.distances.size] == Vector.of(traverse.end)
  claim if traverse.foresight is some(foresight) {
    arrives_at(traverse, traverse.angles.sum() + result.angles.sum(), foresight)
  }

  // Each station moves by the corrections of the legs before it, and by nothing else.
  claim every station, place in closure.walk(traverse, result.angles) {
    result.places[station].east == place.east + result.east[..station].sum()
      and result.places[station].north == place.north + result.north[..station].sum()
  }

  angles = closure.angle_corrections(traverse)
  miss = closure.position_miss(traverse, angles)
  lengths = traverse.distances.map(distance => Int(distance))
  east = shares.spread(-miss.east, lengths)
  north = shares.spread(-miss.north, lengths)
  places = closure.walk(traverse, angles)
  moved = List.filled_by(places.size, station => Vector {
    east: places[station].east + east[..station].sum(),
    north: places[station].north + north[..station].sum(),
  })

  Adjustment { angles, east, north, places: moved }
}
