// The bytes of a tally, which is what one rule keeps running in one scope. All of a scope's are in
// one block of the arena, after a header, at the offsets that placing.stet gives them.
//
// A tally with no items is all zeros. A new block starts that way, and a tally has to go back to
// it, since another rule may take its bytes over when the scope shifts.

// A block's header is a u32, which is its size in cells.
pub const header_size = 4

// A count is a u32.
pub const count_size = 4

// A sum, which tallies.stet keeps. Each field's offset comes from the size of the one before.
pub const sum_units_at = 0
pub const sum_terms_at = sum_units_at + 8
pub const sum_places_at = sum_terms_at + 4
pub const sum_has_rest_at = sum_places_at + 1
pub const sum_size = sum_has_rest_at + 1

// A set of keys, which keysets.stet keeps: where its entries are, how many there are, and how many
// there's room for.
pub const keys_start_at = 0
pub const keys_count_at = keys_start_at + 4
pub const keys_room_at = keys_count_at + 2
pub const keys_size = keys_room_at + 2

pub spec fn is_zeroed(bytes: [u8], tally: Int, size: Int) -> Bool {
  0 <= tally and tally + size <= bytes.size and every at in tally..tally + size { bytes[at] == 0 }
}
