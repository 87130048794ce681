// An allocator whose blocks have minimum and preferred sizes.

pub module
