# Notes

## Open questions about the spec
- **What do the index and the tablets' reports look like?** The spec gives no formats, so README.md
  defines them. The publisher has to write that index, and take the folder's lock while it does.
- **Is a download limit for one file, or for a whole route?** It's taken as the total bytes of a
  route, which is the stricter reading.
- **Does a tablet need an update if it can afford a full catalog?** It's taken that it doesn't. That
  frees the most space, but the tablet downloads more, and has less room left under its limit when
  the next edition comes. `--cheapest` keeps every tablet's cheapest route instead.
- **How long is the grace period?** 30 days unless `--grace-days` says otherwise, since tablets stay
  offline for weeks.

## Rules that must always hold
1. Every tablet that had a route within its download limit still has one afterward.
2. A damaged file never counts as part of a route.
3. The index never names a file that has been deleted, even after a crash or a power cut.
4. No file is deleted until it has been out of the index for the whole grace period.
5. Nothing is deleted but files that this program withdrew, and a dry run changes nothing.
6. A file that no tablet needs does get withdrawn, and then deleted.
