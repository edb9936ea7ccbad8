// Keeps a long list of zones, and finds those that have none of a few fences without reading the
// others. For that, it has an index with a bit for each cell of each zone.
//
// The index only suggests zones, and each is then checked. That it suggests all that fit is only
// tested.
import ./mask { Mask, bit_count }

// A row has a bit for each zone of a block.
type Row = [u64; 8]

const zones_per_block = 512

// A shorter list is quicker to read through than to set up a block for.
const fewest_indexed = 32

// Each block has a row for every cell. The rows cover the first `indexed` zones.
pub type ZoneList<side> { pub readonly zones: List<Mask<side>>, rows: List<Row>, indexed: Size }

pub fn ZoneList.new<side>() -> ZoneList<side> { ZoneList { zones: [], rows: [], indexed: 0 } }

// A list that has `capacity` zones forgets the older half of them to make room.
pub inline fn ZoneList.add<side>(edit self, zone: Mask<side>, capacity: Size) {
  claim every kept in @zones { kept == zone or (old @zones).has(kept) }

  if @zones.size == capacity {
    @zones.remove_range(0, capacity / 2)
    @rows.clear()
    @indexed = 0
  }

  @zones.push(zone)
  if @zones.size < fewest_indexed { return }
  for at in @indexed..@zones.size {
    if at % zones_per_block == 0 { @rows.grow_by(bit_count<side>(), [0; 8]) }
    first_row = at / zones_per_block * bit_count<side>()
    @zones[at].for_each(cell => { @rows[first_row + cell][at / 64 % 8] |= u64(1) << (at % 64) })
  }

  @indexed = @zones.size
}

// Visits the zones that lie within `open`, oldest first. `fences` lists the cells that a zone may
// have and `open` lacks.
pub inline fn ZoneList.for_each_within<side>(
  self,
  open: Mask<side>,
  fences: [Size],
  visit: fn(Mask<side>),
) {
  for block in 0..@zones.size.ceil_div(zones_per_block) {
    for i, word in @avoiding(block, fences) {
      var rest = word
      while rest != 0 {
        zone = @zones.get(block * zones_per_block + 64 * i + rest.trailing_zeros()) else return
        if zone.is_subset_of(open) { visit(zone) }
        rest &= rest - 1
      }
    }
  }
}

// Has a bit for each zone of the block that may be free of the fences, and for each place past the
// end of the list.
inline fn ZoneList.avoiding<side>(self, block: Size, fences: [Size]) -> Row {
  var free = [u64.max_value(); 8]
  if @indexed == 0 { return free }
  for fence in fences {
    row = @rows[block * bit_count<side>() + fence]
    for i in 0..8 { free[i] &= ~row[i] }
  }

  free
}
