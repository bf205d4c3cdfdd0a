// The shop's neighbour index, which is the C library in nindex/. neighbour_index.c answers the
// port.
import glue
import grants
import ./groups { Net }

// In micrometres. The limit is the index's MAX_LENGTH.
pub type Clearance = Int where 0 <= it <= 100_000_000

pub foreign type Index

pub port NeighbourIndex {
  // An index that isn't loaded yet. This runs none of the library's code, so it doesn't crash.
  // A net's id is its position in `net_names`, which has no repeats.
  Index.new(geometry: grants.Readable, net_names: [Text]) -> Index
    require net_names.all(name => not name.has(0))

  // Reads the geometry file, unless the index is already loaded. Returns a checksum of the file, as
  // it was when it was read.
  Index.load(self) -> u64 fails glue.LibraryError

  // Lists the nets whose copper comes within `clearance` of this net's. It crashes if the index
  // isn't loaded.
  Index.neighbours(self, net: Net, net_count: Size, clearance: Clearance) readonly -> List<Net>
    require net < net_count
    guarded claim result.all(other => other < net_count and other != net)
}
