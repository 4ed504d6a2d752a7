pub const infinity = F64.infinity()
