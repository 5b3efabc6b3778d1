// The routes by which the couple and their relatives join a wedding, and leave it.
//
// An invitation's code works once, and only ties a seat to the account that accepts it. So although
// the photographer sees the code, it never lets her act as that person.
import codec
import error
import json { Json }
import sha256
import server/http { Created, Reply, Request, Response, SignedIn }
import server/verbs { Verbs }
import ./access
import ./catalog { Name }
import ./state { database, Invitation, State, Voter, VoterRole }
import ./weddings

pub fn add_routes(edit router: http.Router<Text>) {
  router.write("POST /weddings/:wedding_id/invitations", invite)
  router.read("GET /weddings/:wedding_id/people", list)
  router.write("DELETE /weddings/:wedding_id/invitations/:id", withdraw)
  router.write("DELETE /weddings/:wedding_id/voters/:id", remove_relative)
  router.write("POST /invitations/accept", accept)
}

fn hash_of(code: Str) -> Text { codec.hex(sha256.sha256(code)) }

data NewInvitation is Json { name: Name, role: VoterRole }
data InvitationCode is Json { id: Text, code: Text }

fn invite(
  caller: SignedIn<Text>,
  request: Request,
  wedding_id: Str,
  new: NewInvitation,
) -> Response {
  code = codec.hex(Random.bytes(16))
  database.write(request, caller, (state, tx) => {
    _ = access.writer_for(state, tx, wedding_id, :manage)
    id = tx.new_id()
    voter = Voter { name: new.name, role: new.role }
    state.invitations.insert((wedding_id, id), Invitation { voter, code_hash: hash_of(code) })
    tx.mark_response_secret()
    Created(InvitationCode { id, code }).respond()
  })
}

data Acceptance is Json { code: Text }

fn accept(caller: SignedIn<Text>, request: Request, given: Acceptance) -> Response {
  database.write(request, caller, (state, tx) => {
    (key, invitation) = error.found(state.invitations.find(it => it.code_hash, hash_of(given.code)))
    (wedding_id, _) = key
    if state.role(wedding_id, tx.user_id) is not none {
      fail error.conflict("You already have a part in this wedding.", code: "already_joined")
    }

    state.invitations.remove(key)
    state.voters.insert((wedding_id, tx.user_id), invitation.voter)
    http.json_of(
      200,
      weddings.describe(state, access.writer_for(state, tx, wedding_id, :see_wedding)),
    )
  })
}

pub data Person is Json { id: Text, name: Text, role: VoterRole }
pub data PeopleResponse is Json { voters: List<Person>, invitations: List<Person> }

fn person(id: Str, voter: Voter) -> Person { Person { id, name: voter.name, role: voter.role } }

fn list(caller: SignedIn<Text>, request: Request, wedding_id: Str) -> PeopleResponse {
  database.read(request, state => list_reply(state, caller, wedding_id))
}

// This doesn't say who has marked anything, since even that could give a veto away.
pub fn list_reply(state: State, caller: SignedIn<Text>, wedding_id: Str) -> PeopleResponse {
  _ = access.viewer_for(state, caller, wedding_id, :manage)
  PeopleResponse {
    voters: state.voters.all().under(wedding_id).map(row => person(row.key().1, row.value())),
    invitations: state.invitations.all()
      .under(wedding_id)
      .map(row => person(row.key().1, row.value().voter)),
  }
}

fn withdraw(caller: SignedIn<Text>, request: Request, wedding_id: Str, id: Str) -> Response {
  database.write(request, caller, (state, tx) => {
    _ = access.writer_for(state, tx, wedding_id, :manage)
    if not state.invitations.has((wedding_id, id)) { fail error.not_found() }
    state.invitations.remove((wedding_id, id))
    http.empty(204)
  })
}

// A partner can't be removed, or the photographer could overrule the couple.
fn remove_relative(caller: SignedIn<Text>, request: Request, wedding_id: Str, id: Str) -> Response {
  database.write(request, caller, (state, tx) => {
    _ = access.writer_for(state, tx, wedding_id, :manage)
    voter = error.found(state.voters.get((wedding_id, id)))
    if voter.role == :partner {
      fail error.conflict("A partner who has joined can't be removed.", code: "is_partner")
    }

    state.remove_voter(wedding_id, id)
    tx.withhold_stored_responses(id)
    http.empty(204)
  })
}
