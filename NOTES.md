# Notes

## Open questions about the spec
- **Does a song "draw on" a take that is buried under others?** We say yes, since re-ranking or
  removing the upper take brings it back. So a recording can't be deleted while any take or punch-in
  uses it, heard or not. That includes the backing of a riddim that has no songs yet.
- **Can a backing take outrank a song's own?** We say no. A song's takes lie over the whole backing,
  and rank numbers are only compared within one song or one backing.
- **Does a change to the backing reach songs that already exist?** We say yes: the backing is shared,
  and isn't copied. It can change their length too.
- **How long is a song?** From sample 0 to the end of its last take, on any track, backing included.
- **What happens to a punch-in when another take is ranked over its take?** It's hidden with its
  take, since it replaces part of that take alone.

## Rules that must always hold
1. My recording stays exactly as I uploaded it.
2. All tracks of a song come out with exactly the same number of samples.
3. Where takes overlap, the highest-ranked one supplies every sample, unchanged. Where there is no
   take, I get silence. The list of sources says which it was.
4. A recording can't be deleted while any song still draws on it.
5. What I choose for my song never changes another song, or the backing.
6. Only people whom the studio has let in can hear anything, and only engineers can change anything.
