import tasks
import test_tabs { css }
import server/scenarios { TestClient, anonymous, checkpoint, wait }
import ./account
import ./desk
import ./helpers/accounts {
  accept_invitation, id_of, invited, mailed_code, send_invitation, set_disabled_by_name, signed_in,
}
import ./helpers/customers { carrying, customer, offer_to }
import ./helpers/mechanics { add_loaner, mark_finished, repair }
import ./lending
import ./main { play }
import ./people
import ./repairs
import ./requests
import ./reset
import ./roles { Role }

test "an admin invites someone as a mechanic, demotes them, and disables them"
    with scenarios, test_tabs {
  play(() => {
    (office, since) = (signed_in("admin").open_tab("/account"), checkpoint())
    office.click("People")
    office.type("Their name", "ann")
    office.type("Their email", "ann@example.com")
    office.type("Their role", "mechanic")
    office.click("Invite")
    accept_invitation(mailed_code("ann", since))

    ann = signed_in("ann")
    expect ann.send(Server.people.list()).size == 2
    office.click("Make ann@example.com customer")
    expect ann.send(Server.people.list()) fails e and e.kind is :forbidden
    office.click("Disable ann@example.com")
    expect ann.send(Server.people.list()) fails e and e.kind is :signed_out
  })
}

test "mechanics can't give a role, or change their equals or an admin" with scenarios {
  play(() => {
    ((ann, _), _) = (invited("ann", :mechanic), invited("bo", :mechanic))
    inviting = Server.people.invite("cy", "cy@example.com", :mechanic)
    expect ann.send(inviting) fails e and e.kind is :forbidden
    for person in ann.send(Server.people.list()) {
      expect ann.send(Server.people.set_disabled(person.id, true)) fails e and e.kind is :forbidden
    }
  })
}

test "an admin can disable another, even the first, but not themselves" with scenarios {
  play(() => {
    ((ann, ann_id), first) = (invited("ann", :admin), signed_in("admin"))
    ann.send(Server.people.set_disabled(id_of(ann, "admin"), true))
    expect first.send(Server.people.list()) fails e and e.kind is :signed_out
    expect ann.send(Server.people.set_disabled(ann_id, true)) fails e and e.kind is :forbidden
  })
}

// ## Admins who leave

fn listed_names(staff: TestClient) -> List<Text> {
  staff.send(Server.people.list()).map(it => copy it.name)
}

test "disabling or demoting an admin ends the unused invitations to the staff" with scenarios {
  play(() => {
    (ole, (eva, eva_id), _) =
      (signed_in("admin"), invited("eva", :admin), invited("mads", :mechanic))
    is_promoted_later = each(false, true)
    eva2 = send_invitation(eva, "eva2", if is_promoted_later { :customer } else { :admin })
    if is_promoted_later { eva.send(Server.people.set_role(id_of(eva, "eva2"), :admin)) }
    (gus, hal) = (send_invitation(eva, "gus", :customer), send_invitation(ole, "hal", :mechanic))
    if each(false, true) {
      ole.send(Server.people.set_disabled(eva_id, true))
    } else {
      ole.send(Server.people.set_role(eva_id, :mechanic))
    }

    for code in [eva2, hal] { expect accept_invitation(code) fails _ }
    expect listed_names(ole) == ["Admin", "eva", "mads", "gus"]
    wait(1h)
    since = checkpoint()
    for name in ["eva2", "hal"] {
      anonymous().send(Server.reset.send_link("{name}@example.com"))
    }

    wait(1m)
    expect since.outgoing_calls("MAIL").is_empty()

    accept_invitation(gus)
    expect not signed_in("gus").send(Server.account.me()).is_mechanic
    accept_invitation(send_invitation(ole, "hal", :mechanic))
    for name in ["mads", "hal"] { expect signed_in(name).send(Server.account.me()).is_mechanic }
  })
}

test "People says that an admin's leaving ends invitations, and drops them"
    with scenarios, test_tabs {
  play(() => {
    (ole, (eva, _)) = (signed_in("admin"), invited("eva", :admin))
    _ = send_invitation(eva, "eva2", :admin)
    tab = ole.open_tab("/people")
    expect tab.has_text(css("main"), "Disabling or demoting an admin ends every unused invitation")
    expect tab.is_visible("eva2@example.com")
    tab.click(each("Disable eva@example.com", "Make eva@example.com customer"))
    expect tab.is_visible("eva@example.com") and not tab.is_visible("eva2@example.com")
  })
}

test "disabling or demoting a mechanic ends no invitation" with scenarios {
  play(() => {
    (ole, (_, nina_id)) = (signed_in("admin"), invited("nina", :mechanic))
    codes = [send_invitation(ole, "eva2", :admin), send_invitation(ole, "hal", :mechanic)]
    ole.send(Server.people.set_disabled(nina_id, true))
    ole.send(Server.people.set_role(nina_id, :customer))
    for code in codes { accept_invitation(code) }
    expect signed_in("eva2").send(Server.account.me()).is_admin
  })
}

test "disabling someone who is only invited to be an admin ends just their own link"
    with scenarios, test_tabs {
  play(() => {
    ole = signed_in("admin")
    (eva, hal) = (send_invitation(ole, "eva", :admin), send_invitation(ole, "hal", :mechanic))
    tab = ole.open_tab("/people")
    tab.click("Disable eva@example.com")
    expect accept_invitation(eva) fails _
    expect tab.texts(css("tbody td:has(.badge)"))
      == ["admin", "admin invited disabled", "mechanic invited"]
    expect listed_names(ole) == ["Admin", "eva", "hal"]
    accept_invitation(hal)
    expect signed_in("hal").send(Server.account.me()).is_mechanic
  })
}

type Seat = Int where 0 <= it <= 3

type Staffing =
  | invite(Seat, Role, sender: Seat)
  | use_link(Seat)
  | give_role(Seat, Role)
  | disable_or_enable(Seat)

// Someone as People should list them. They have a link until they've accepted.
data Account { role: Role, link: Text? = none, is_disabled: Bool = false }

fn Account.is_admin(self) -> Bool { @role is :admin and @link is none }

// Two of the four begin as admins, and one is invited to be one.
test "whatever is done to the accounts, no invitation to the staff outlasts an admin" (
  steps: [Staffing; 20],
) with scenarios {
  set_time_limit(5m)
  play(() => {
    ole = signed_in("admin")
    for name in ["p0", "p1"] { _ = invited(name, :admin) }
    var accounts: List<Account?> = [
      Account { role: :admin },
      Account { role: :admin },
      Account { role: :admin, link: send_invitation(signed_in("p0"), "p2", :admin) },
      none,
    ]

    for step in steps {
      if take_step(ole, edit accounts, step) {
        for edit account in accounts {
          some(Account { role: :mechanic | :admin, link: some(code), .. }) = account else continue
          expect accept_invitation(code) fails _
          account = none
        }
      }

      everyone = ole.send(Server.people.list())
      for seat, account in accounts {
        person = everyone.first_where(it => it.name == "p{seat}")
        expect person.map(it => (it.role, it.is_invited, it.is_disabled))
          == account.map(it => (it.role, it.link is not none, it.is_disabled))
      }
    }
  })
}

// Returns true if it disables or demotes an admin. A step that makes no sense just now is left out.
fn take_step(ole: TestClient, edit accounts: List<Account?>, step: Staffing) -> Bool {
  match step {
    :invite(seat, role, sender) => {
      if accounts[seat] is some(it) and (it.link is none or it.is_disabled) { return false }
      may_send = accounts[sender] is some(it) and it.is_admin() and not it.is_disabled
      staff = if may_send { signed_in("p{sender}") } else { copy ole }
      accounts[seat] = Account { role, link: send_invitation(staff, "p{seat}", role) }
      false
    }
    :use_link(seat) => {
      some(Account { role, link: some(code), is_disabled: false }) =
        accounts[seat] else return false
      accept_invitation(code)
      accounts[seat] = Account { role }
      false
    }
    :give_role(seat, role) => {
      was = copy (accounts[seat] else return false)
      ole.send(Server.people.set_role(id_of(ole, "p{seat}"), role))
      accounts[seat] = Account { ..was, role }
      was.is_admin() and role is not :admin
    }
    :disable_or_enable(seat) => {
      was = copy (accounts[seat] else return false)
      set_disabled_by_name(ole, "p{seat}", not was.is_disabled)
      accounts[seat] = Account { ..was, is_disabled: not was.is_disabled }

      // Disabling ends someone's own link, so they need a new one.
      if was.is_disabled and was.link is not none {
        accounts[seat] = Account { role: was.role, link: send_invitation(ole, "p{seat}", was.role) }
      }

      was.is_admin() and not was.is_disabled
    }
  }
}

test "an invitation that's sent or accepted just as an admin is disabled doesn't slip through"
    with scenarios {
  play(() => {
    (ole, (eva, eva_id)) = (signed_in("admin"), invited("eva", :admin))
    hal = send_invitation(ole, "hal", :mechanic)
    calls = [
      ole.new_call(Server.people.set_disabled(eva_id, true)),
      eva.new_call(Server.people.invite("eva2", "eva2@example.com", :admin)),
      anonymous().new_call(Server.reset.set_password(hal, "a-password")),
    ]

    replies = simulate(only: [], () => tasks.map_index(3, i => calls[i].send()))
    expect replies[0].status() == 200
    expect not ole.send(Server.people.list()).any(it => it.is_invited)
    expect listed_names(ole).has("hal") == (replies[2].status() == 200)
  })
}

// ## Disabled customers

fn stranded_names(mads: TestClient) -> List<Text> {
  mads.send(Server.desk.overview()).stranded.map(it => copy it.repair.customer_name)
}

test "a disabled customer leaves the line, and enabling doesn't put them back" with scenarios {
  play(() => {
    (mads, (_, id)) = (signed_in("admin"), customer("ann", carrying(seats: 2)))
    (bo, _) = customer("bo", carrying(seats: 2))
    set_disabled_by_name(mads, "ann", true)
    _ = add_loaner(mads, "Trike", seats: 2)
    for is_disabled in [true, false] {
      set_disabled_by_name(mads, "ann", is_disabled)
      expect offer_to(bo) == "Trike" and stranded_names(mads) == ["bo"]
      expect repair(mads, id).status is :requested
    }

    signed_in(each("ann", "admin")).send(Server.requests.set_wants_loaner(id, true))
    expect offer_to(bo) == "Trike" and stranded_names(mads) == ["ann", "bo"]
  })
}

test "disabling a customer passes their hold on at once, and leaves a loan out" with scenarios {
  play(() => {
    mads = signed_in("admin")
    (trike, (_, id)) = (add_loaner(mads, "Trike", seats: 2), customer("ann", carrying(seats: 2)))
    ((bo, _), is_riding) = (customer("bo", carrying(seats: 2)), each(false, true))
    if is_riding { mads.send(Server.lending.lend(trike, id)) }
    set_disabled_by_name(mads, "ann", true)
    expect offer_to(bo) == if is_riding { none } else { some("Trike") }
    expect (repair(mads, id).loan.on_loan()?.id == trike) == is_riding
  })
}

test "a customer who's disabled once their bike is finished stays out of line if it's reopened"
    with scenarios {
  play(() => {
    (mads, (_, id)) = (signed_in("admin"), customer("ann", carrying(seats: 2)))
    mark_finished(mads, id)
    set_disabled_by_name(mads, "ann", true)
    mads.send(Server.repairs.reopen(id))
    expect stranded_names(mads).is_empty()
  })
}
