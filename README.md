# elastic

An allocator whose blocks have minimum and preferred sizes. SPEC.md describes it, and NOTES.md lists its rules.
