// The drawing's colours.

// A colour that lets what's beneath show through.
pub data Tint { colour: Text, opacity: F64 }

pub const paper = "#ffffff"
pub const edge = "#1e293b"  // of pieces and obstacles, and for the scale bar

// The layers, from the bottom up.
pub const area = "#fdf0cf"
pub const area_edge = "#b7862b"
pub const zone = Tint { colour: "#86d19c", opacity: 0.4 }
pub const zone_edge = "#14532d"  // It has the zone's opacity.
pub const illegal_overlap = Tint { colour: "#ef4444", opacity: 0.6 }
pub const piece = "#cbd5e1"
pub const unprotected = Tint { colour: "#9333ea", opacity: 0.4 }
pub const obstacle = "#3b82f6"
pub const intrusion = "#991b1b"

// A marker's rim, numbers and line.
pub const marker = intrusion

// The key's squares are solid, so each of these is how a tint looks over what's usually beneath it.
// palette.tests works them out, and so says what to write here if a tint changes.
pub const key_zone = "#cfedd7"             // over paper
pub const key_zone_edge = "#a1baab"        // over paper
pub const key_illegal_overlap = "#d68278"  // over two zones, very nearly
pub const key_unprotected = "#b7a3df"      // over one zone
