# Notes

## Open questions about the spec
- **Is there a calendar?** The spec speaks of dates and of whole-numbered years. Years are plain integers here, with a year 0 and negative years, and no earliest or latest.
- **Does "before" allow the same year?** Here it doesn't: it means at least one year earlier. "No later than" allows the same year.
- **How do stories arrive?** The spec gives no format. The world is one plain text file that a story can be appended to, and the editor can also type claims in.
- **Can the editor overrule a contradiction?** Not directly, since the canon has to stay satisfiable. They retract a claim of the chain first, or keep the new claim as a legend.

## Rules that must always hold
1. All the claims in the canon can be true together, in whole-numbered years.
2. When I'm told of a contradiction, the claims listed really can't all be true. A claim that could be true is never refused.
3. The range that I'm shown is exactly what the canon allows: every year in it is possible, and none outside it is.
4. Legends never constrain dates, and nor do waiting or rejected claims.
5. Retracting a claim gives back all the freedom that it alone had removed, and no more.
6. A decision that the screen shows as made is saved, and saving never loses anyone's words.
