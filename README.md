# Who Owns the Farm

A title examiner's table of deeds and inheritances, as a full-screen terminal program.
