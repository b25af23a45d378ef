# Notes

## Open questions about the spec
None.

## Rules that must always hold
1. A renewal that got no answer is checked before it's repeated, even after a crash, so no allowance is wasted.
2. A renewal that wouldn't move the due date is never sent.
3. A book that a group still needs is renewed as late as possible, with days left to try again.
4. Open requests for a title never exceed its projected shortage, even if a move meets lost replies or a crash.
5. When a copy can't be kept until its group finishes, another edition or another library's copy is requested.
6. No book that we know of becomes overdue without being on the volunteers' list, even once its library leaves the config.
7. No request is given up for a move unless another copy was just seen on a shelf.

## Other rules
- A closed library renews nothing and takes no returns, and moves a due date on to its next open day.
- Groups may share a title. Their needs add up on the days when both are reading, and the title's shortage is that of its worst day.
- If a shortage shrinks, the excess requests are canceled in the round that sees it, or once their library can be reached. That includes those placed by hand for a listed edition.
- A replacement is never the same edition from the same library. That source is asked only for what the groups would lack even if its own copies were all kept.
- A copy that's due on the day that its group finishes is kept long enough.
- The groups rely on the copies that last longest. The rest are spare: they aren't renewed, and are listed for return at once, unless a renewal is failing or a library can't be reached (see below).
- An overdue copy that's still needed is renewed if the library allows it. From its last day on, an unrenewed copy isn't counted on. If it can't be renewed, and its title is short today, it's listed as "still needed, but can't be kept".
- A refused renewal is tried again in each later round. Until it succeeds, the copy counts as lost on its due date.
- A copy whose renewal fails without a refusal counts as renewable until its last day, so its replacement may come late.
- If a round's tries leave a due date where it was, for any reason, that copy doesn't make another too spare to renew. While the groups count on a renewal whose time has come, that title's spare copies are kept to their last days.
- If a library uses up a renewal without moving the due date, that loan isn't renewed again at that date.
- A change that gets no answer is sent at most three times in a round. After that, or a refusal, a request goes to the next source.
- A title is requested only once one of its groups is reading, or starts within `lead_days`. A group with no copies yet gets its whole set this way.
- A copy that would last until those groups finish is requested at once. Any other is requested only for a shortage within `lead_days`, or within half the time that it could be kept if that's less.
- Sources are tried by how long their copies would last, then in the config's order of editions and libraries. But libraries that stay closed until after the shortage has begun come last, in the order that they open, and are asked only for what's lacking from then on. Only copies that are on the shelf are requested.
- Requests and cancellations are sent on closed days too. Requests whose copies have arrived are canceled last.
- From a card's last open day on, the requests for the groups' books at that library are canceled, so that they can be made elsewhere. So is a request at a library that stays closed for as long as its title is short.
- A library is *shut* if its first open day from today is more than seven days away. A request is moved from it if, on some day before it opens, the title lacks more copies than it has requests (even unchecked ones) at libraries that aren't shut, and if without that request the rules above would at once request a copy at one of those.
- A move cancels the request, and places the new one in the same round, once the account shows the old one gone. After a refusal the usual order of sources goes on, perhaps back to the shut library. A request isn't moved in the round that placed it.
- A title's requests move one at a time, once the round has nothing else to send. They go in the config's order of libraries, but those whose copies have arrived move last.
- For a library that can't be reached, its last reading stands in, and its unchecked requests count as open. But no request is canceled in favor of one that's unchecked, or whose own cancellation is. Its copies don't make another library's too spare to renew, and while the groups rely on one of them, that title's spare copies are kept to their last days.
- Nothing is requested anywhere while a configured library has no reading, new or saved, since its requests are unknown. Whenever "Running short" appears, it begins with a line that says so for each such library, in the config's order.
- A damaged or unreadable file in state/ is left alone, and no change is sent to its library. Its account is still read, after `settle_seconds`, and stands in as a last reading does. Removing the file, or renaming a library, is safe once `settle_seconds` have passed since the last call.
- A book whose edition isn't in the config is never renewed or canceled, but is listed for collection and return.
- A dropped library (README.md) is listed after the configured ones, in order of name, with capitals first. Every loan in its last reading is to be returned by its due date, however far off, and the reading's requests are to be canceled by hand. With neither, it has no section. If its file is damaged or unreadable, its section says that the account couldn't be checked.
- A dropped library is never called, its file is left alone, its copies and requests count for no group, and it doesn't affect the exit code. A file whose name no library could have, such as `._Town.json`, is ignored.
- If state/ can't be listed, the list warns that it may be incomplete, and the exit code is 1.
- With `--watch`, the config is read again before each round. If it's invalid, the earlier one stays in use.
- If the reply from `volunteers_url` is lost, or `state/delivered.txt` can't be read, the list is sent again, so it may arrive twice.
