// The shop's neighbour index, which is the C library in nindex/. neighbour_index.c answers the
// port.
import glue
import grants
import ./groups { Net }

// In micrometres. The limit is the index's MAX_LENGTH.
pub type Clearance = Int where 0 <= it <= 100_000_000

pub foreign type Index

pub port NeighbourIndex {
  // A net's id is its position in `net_names`, which has no repeats.
  Index.load(geometry: grants.Readable, net_names: [Text]) -> Index fails glue.LibraryError

  // A checksum of the geometry file, as it was when this index was last built.
  Index.checksum(self) readonly -> u64

  // Lists the nets whose copper comes within `clearance` of this net's.
  Index.neighbours(self, net: Net, net_count: Size, clearance: Clearance) readonly -> List<Net>
    require net < net_count
    guarded claim result.all(other => other < net_count and other != net)
}
