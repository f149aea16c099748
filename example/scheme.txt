# Drafts are lettered, without I and O. Construction revisions are numbered.
draft A..H J..N P..Z
construction 0..99
