# headermap
A map for message headers that ignores letter case, keeps repeated fields and changes its hashing when names collide suspiciously often.
