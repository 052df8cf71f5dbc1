// The routes for the notices that tell a technician that their lock was overridden.
import server/http { Request, SignedIn }
import server/verbs { Verbs }
import ./paging { Page, Wanted }
import ./state { database }
import ./views { ReleasedView }

pub fn add_routes(edit router: http.Router<Text>) { router.read("GET /notices", list) }

// The whole site's open notices, oldest override first.
fn list(_: SignedIn<Text>, request: Request, wanted: Wanted) -> Page<ReleasedView> {
  database.read(request, state => {
    page = state.notices
      .all_by(it => it.open)
      .page(wanted.from, wanted.limit, (key, _) => views.notice(state, key))
    Page { items: page.items, next: page.next }
  })
}
