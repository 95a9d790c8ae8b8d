# Notes

## Rules that must always hold
1. Every selected frame lies within my hours, and no other choice of one usable frame for each
   interval, within them, is smoother than the one that I'm given.
2. My selected frames always run forward in time, and my film never steps back.
3. Each interval gives me one usable frame of its own, or is reported as a gap because it has none,
   filled or not.
4. Thinning never removes a frame from a saved sequence.
5. A saved sequence downloads the same pictures, under the same numbers, until it's deleted. They're
   its own camera's, and its period, hours, gaps and cost never change. Once deleted, it protects
   nothing. No striking, mending or erasing of a frame changes any of that.
6. Thinning only takes frames that were both taken and first uploaded 30 days ago or more, and never
   the best one of its stretch of the day.
7. Only a camera adds to or mends its own archive, and only editors change cameras and sequences.
8. However much there is to thin, my camera's uploads don't wait for that to finish, and its new
   frame is never refused because of thinning.
9. While thinning is paused, I lose no frame but one that I erase. Only the clock's return or an
   editor's word ends a pause.
10. A struck frame is never newly selected, and never causes the removal of a frame that isn't
    struck. Only editors strike.
11. A filled film has exactly the number of frames that I asked for, numbered without holes, and
    shows only selected pictures.
12. Once I'm told that a frame is erased, the service gives its picture to no later request, unless
    the camera sends it again.
13. Only an editor erases, and only the frame that I named goes.
14. A picture that's already lost or damaged when I ask for it gets 503, and a sound one arrives
    whole.
15. When I'm told that a frame is erased, its stored picture leaves the disk. When I'm refused,
    nothing has changed.

## Other rules
- Thinning's stages, the weight of brightness against time of day, and the default limits are as
  README.md gives them. A film that's made from old frames, with intervals near a stage's stretch or
  shorter, can have gaps that it wouldn't have had earlier.
- The jump across a gap counts, since a viewer sees those two frames one after the other.
- Any editor may delete a saved sequence, and every partner sees every sequence.
- A camera has one frame for each time, to the microsecond. Sending the same picture and scores
  again gets 200, and different ones get 409 `frame_exists`.
- A repeat always replaces the stored file, sound or not, and doesn't move the frame's next review.
  One that reuses an `Idempotency-Key` within a day only gets the first reply, and mends nothing.
- A frame that's dated more than an hour ahead gets 400 `future_frame`. Any past time is accepted,
  back to the year 0 in UTC. A frame or a period that's outside the years 0 to 9999 gets 400.
- A camera that's over its quota gets 403 `over_quota` for its bytes, or 507 `too_many_files` for
  its number of frames. A repeat needs no room.
- A lost or damaged picture gets 503 even for a HEAD, a resumed download or a browser's own copy.
- Scores are the camera's word. The picture is only checked by its first bytes.
- Time of day is counted in whole minutes, and thinning's slots start at midnight, both in UTC.
- Frames and intervals are numbered from 1. Unless it's filled, a gap takes no frame number, so
  downloads have no holes.
- One of `daily_from` and `daily_to` without the other, or two equal times, gets 400 `bad_hours`. In
  a save, null is the same as leaving one out. In a preview, an empty one is badly formed.
- With fewer microseconds than intervals, some intervals have no time in them. Such a gap's `from`
  and `to` are both the end of the interval before it.
- Equally smooth sequences are told apart by a fixed order, so the same archive gives the same one.
- A sequence is selected from the archive as it was when the request began. Later uploads don't
  change it. If a chosen frame is thinned or erased before it's saved, the editor gets 409
  `frame_thinned`, or if it's struck `frame_struck`, and asks again.
- A sequence may be all gaps, unless it's filled. A preview protects nothing.
- A filled save that's retried with its `Idempotency-Key` gets the first reply, even if no usable
  frame is left by then.
- The spare frames of a deleted sequence are thinned within 7 days, once they're old enough.
- A frame that was its slot's best at a review stays until the next stage, or after the last one for
  good, even if it's struck or a better one is uploaded later.
- The time is noted whenever the clock is an hour from the note, even behind it. So a clock that
  was over 7 days slow pauses thinning when it's put right, and an editor has to resume it.
- A frame that's uploaded while the clock is ahead has its first review 30 days after that wrong
  time, so it's thinned late.
- A struck frame that's thinned or erased, and then sent again with the same picture and scores,
  gets 201 and is still struck. Any other frame at that time isn't.
- A retry that reuses its `Idempotency-Key` within a day only gets the first reply. So a retried
  erasure gets 204 and spares a frame that has come since, and a retried upload doesn't bring back
  one that was erased.
- For erasing, a file that the disk won't open or read counts as one that can't be found, and so
  does a folder in its place.
- If the disk fails just as an erasure is being saved, its 5xx isn't a refusal, since it may have
  been done. A retry with the same `Idempotency-Key` settles that.
- Erasing doesn't stop a download that has begun, or bring back the frames that were thinned in
  favor of the erased one.
- Each camera's frames are a list of their own, so one camera's cursor gets 400 `bad_cursor` for
  another. It may be used with another `from`, `to` or `limit`. Like any parameter, one that's sent
  twice or with a broken percent escape gets 400 `bad_request`.
- Only a preview refuses a query parameter that it doesn't know. Lists and uploads ignore one.
- A camera can't be deleted. To shut one out, issue a new key and don't use it.
