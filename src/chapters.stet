// The routes for a wedding's chapters.
import format
import json { Json }
import server/http { Request, Response, SignedIn }
import server/private_rows { Private }
import server/verbs { Verbs }
import ./access { Viewer }
import ./chapter { Chapter, Chapters, photo_counts }
import ./state { database, State }

pub fn add_routes(edit router: http.Router<Text>) {
  router.read("GET /weddings/:wedding_id/chapters", list)

  // The titles alone can take 60 KB, if their characters are escaped.
  router.with(http.Options { max_body: 128 << 10 }, group => {
    // allow(mass-assignment): every field of a chapter is the photographer's to set.
    group.write("PUT /weddings/:wedding_id/chapters", replace_all)
  })
}

pub data ChapterResponse is Json { chapter: format.Flat<Chapter>, photo_count: Int }
pub data ChaptersResponse is Json { chapters: List<ChapterResponse> }

fn describe(state: State, viewer: Viewer) -> ChaptersResponse {
  chapters = viewer.chapters(state)
  counts = photo_counts(viewer.photos(state), chapters)
  ChaptersResponse {
    chapters: List.filled_by(chapters.size, i => ChapterResponse {
      chapter: format.Flat(chapters[i]),
      photo_count: counts[i],
    }),
  }
}

fn list(caller: SignedIn<Text>, request: Request, wedding_id: Str) -> ChaptersResponse {
  database.read(request, state => list_reply(state, caller, wedding_id))
}

pub fn list_reply(state: State, caller: SignedIn<Text>, wedding_id: Str) -> ChaptersResponse {
  describe(state, access.viewer_for(state, caller, wedding_id, :manage))
}

data NewChapters is Json { chapters: Chapters }

fn replace_all(
  caller: SignedIn<Text>,
  request: Request,
  wedding_id: Str,
  new: NewChapters,
) -> Response {
  database.write(request, caller, (state, tx) => {
    viewer = access.writer_for(state, tx, wedding_id, :manage)
    state.check_open(wedding_id, tx.now)
    state.chapters.put(wedding_id, Private(wedding_id, new.chapters))
    http.json_of(200, describe(state, viewer))
  })
}
