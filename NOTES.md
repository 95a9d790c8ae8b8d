# Notes

## Open question
**May the archive go on using server/blobs?** You asked for it to go, and that isn't done, since no
documented way keeps rules 14 and 15. Both need to look at a stored file without sending it, and
server/attachments only says to "use `blob`" for that. These were tried or ruled out:
- With server/attachments alone, a picture that's damaged far into its file gets 200 and is cut
  short, and an erasure gets 204 while the picture's disk is away.
- A trial send needs a second `http.Stream`, and the compiler won't let one be made or copied.
- Reading the file with `io` needs its name and its layout, and neither is documented. It isn't
  named by its SHA-256, and it holds more than the picture.
- server/backend_uploads can only send a file too, and server/backup isn't in this toolchain.

The way out is for the archive to keep its pictures in files of its own. That changes the stored
data, and it would still take server/blobs once, to copy the pictures that are there. Until you
decide, src/pictures.stet calls `blobs.read`, two claims in src/main.stet name it, and nothing else
uses that module.

## Rules that must always hold
1. Every selected frame lies within my hours, and no other choice of one usable frame for each
   interval, within them, is smoother than the one that I'm given.
2. My selected frames always run forward in time, and my film never steps back.
3. Each interval gives me one usable frame of its own, or is reported as a gap because it has none,
   filled or not.
4. Thinning never removes a frame from a saved sequence.
5. Whatever is done to its frames, a saved sequence downloads the same pictures, under the same
   numbers, until it's deleted. They're its own camera's, and its period, hours, gaps and cost never
   change. Once deleted, it protects nothing.
6. Thinning only takes frames that were both taken and first uploaded 30 days ago or more, and never
   the best one of its stretch.
7. Only a camera adds to or mends its own archive. Only editors change cameras and sequences, or
   strike or erase frames.
8. However much there is to thin, my camera's uploads don't wait for that to finish, and its new
   frame is never refused because of thinning.
9. While thinning is paused, I lose no frame but one that I erase. Only the clock's return or an
   editor's word ends a pause.
10. A struck frame is never newly selected, and never causes the removal of a frame that isn't
    struck.
11. A filled film has exactly the number of frames that I asked for, numbered without holes, and
    shows only selected pictures.
12. Once I'm told that a frame is erased, the service gives its picture to no later request, unless
    the camera sends it again.
13. When I erase a frame, only the one that I named goes.
14. A picture that's already lost or damaged when I ask for it gets 503, and a sound one arrives
    whole.
15. When I'm told that a frame is erased, its stored picture leaves the disk. When I'm refused,
    nothing has changed.

## Other rules
Uploads:
- A camera has one frame for each time, to the microsecond. Sending the same picture and scores
  again is a repeat, which gets 200, needs no room, always replaces the stored file, and doesn't
  move the frame's next review. Different ones get 409 `frame_exists`.
- Scores are the camera's word. The picture is only checked by its first bytes.
- A frame that's dated more than an hour ahead gets 400 `future_frame`. Any past time is accepted,
  back to the year 0 in UTC. A frame or a period that's outside the years 0 to 9999 gets 400.
- A camera that's over its quota gets 403 `over_quota` for its bytes, or 507 `too_many_files` for
  its number of frames.
- A camera can't be deleted. To shut one out, issue a new key and don't use it.

Sequences:
- The jump across a gap counts, since a viewer sees those two frames one after the other. Time of
  day is counted in whole minutes, in UTC.
- Equally smooth sequences are told apart by a fixed order, so the same archive gives the same one.
- Frames and intervals are numbered from 1. Unless it's filled, a gap takes no frame number, and a
  sequence may be all gaps.
- One of `daily_from` and `daily_to` without the other, or two equal times, gets 400 `bad_hours`. In
  a save, null is the same as leaving one out. In a preview, an empty one is badly formed.
- With fewer microseconds than intervals, some intervals have no time in them. Such a gap's `from`
  and `to` are both the end of the interval before it.
- A sequence is selected from the archive as it was when the request began, and a preview protects
  nothing. If a chosen frame is thinned or erased before it's saved, the editor gets 409
  `frame_thinned`, or if it's struck `frame_struck`, and asks again.
- Any editor may delete a saved sequence, and every partner sees every sequence.

Thinning:
- Stretches start at midnight in UTC. A frame that was its stretch's best at a review stays until
  the next stage, or after the last one for good, even if it's struck or a better one is uploaded
  later.
- The spare frames of a deleted sequence are thinned within 7 days, once they're old enough.
- The time is noted whenever the clock is an hour from the note, even behind it. So a clock that
  was over 7 days slow pauses thinning when it's put right, and an editor has to resume it.

Striking, erasing and lost pictures:
- A struck frame that's thinned or erased, and then sent again with the same picture and scores,
  gets 201 and is still struck. Any other frame at that time isn't.
- For erasing, a file that the disk won't open or read counts as one that can't be found, and so
  does a folder in its place.
- Erasing doesn't stop a download that has begun, or bring back the frames that were thinned in
  favor of the erased one.
- A lost or damaged picture gets 503 even for a HEAD, a resumed download or a browser's own copy.

Requests:
- A retry that reuses its `Idempotency-Key` within a day only gets the first reply. So a retried
  upload neither mends a picture nor brings back an erased one, a retried erasure spares a frame
  that has come since, and a retried filled save gets 201 even if no usable frame is left.
- If the disk fails just as an erasure is being saved, its 5xx isn't a refusal, since it may have
  been done. A retry settles that.
- Each camera's frames are a list of their own, so one camera's cursor gets 400 `bad_cursor` for
  another. It may be used with another `from`, `to` or `limit`.
- A query parameter that's sent twice, or with a broken percent escape, gets 400 `bad_request`.
  Lists and uploads ignore one that they don't know.
