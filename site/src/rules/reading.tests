// The neighbors are Ana, Ben, Cleo and Dev, and the last share in each list is a guest's.
import ./form { form_with }
import ./money { Usd }
import ./options { Option }
import ./stories { cast }

fn read_in(form: Form, situation: Situation, party: Party, line: Int = 0) -> Reading {
  Case { form, situation, line: situation.lines[line] }.read(party)
}

fn shares(options: [Option], situation: Situation, party: Party) -> List<Usd> {
  :assigns(:shares(split), _) = read_in(form_with(options), situation, party) else return []
  split.shares
}

test "a bill is split equally, by share or by miles" {
  bills = cast(:yearly_bills, 0, none)
  expect shares([], bills, :split(:equally, :usual)) == [371.79, 371.79, 371.79, 371.78, 0]
  expect shares([], bills, :split(:by_miles, :usual)) == [148.72, 297.43, 446.14, 594.86, 0]
  expect shares([:shares_by_money], bills, :split(:by_share, :usual))
    == [594.86, 446.15, 297.43, 148.71, 0]
  expect shares([:shares_equal], bills, :split(:by_share, :usual))
    == [371.79, 371.79, 371.79, 371.78, 0]
}

test "the driver may be a guest, and the borrower is the owner who lent the car" {
  expect shares([], cast(:road_trip, 1, none), :driver) == [0, 58.37, 0, 0, 0]
  expect shares([], cast(:guest_weekend, 1, none), :driver) == [0, 0, 0, 0, 41.18]
  expect shares([], cast(:guest_weekend, 1, none), :borrower) == [0, 41.18, 0, 0, 0]
}

test "a driver pays the first $500, and then a part of the rest" {
  expect shares([], cast(:crash, 1, none), :driver_first) == [125, 625, 125, 125, 0]
  expect shares([], cast(:lost_key, 1, none), :driver_first) == [0, 329, 0, 0, 0]
  expect shares([:moving_stops], cast(:dent_after_move, 1, 0), :driver_first)
    == [0, 125.17, 125.17, 125.16, 500]
}

test "whether a mover pays depends on the answer about moving, and on the cost" {
  (dent, renewal) = (cast(:dent_after_move, 0, 3), cast(:renewal_after_move, 0, 3))
  equally = Party.split(:equally, :usual)
  expect shares([:moving_stops], renewal, equally) == [495.72, 495.72, 495.71, 0, 0]
  expect shares([:moving_standing], renewal, equally) == [371.79, 371.79, 371.79, 371.78, 0]
  expect shares([:moving_standing], dent, equally) == [291.84, 291.83, 291.83, 0, 0]
  expect shares([:moving_pays], dent, equally) == [218.88, 218.88, 218.87, 218.87, 0]
  expect shares([:moving_pays], dent, :split(:equally, :stayers))[3] == 0
  expect shares([:moving_stops], dent, :split(:equally, :everyone))[3] == 218.87
}

test "what a guest won't pay goes to whoever stands behind them" {
  post = cast(:guest_wont_pay, 2, none)
  expect shares([:guest_unpaid_host], post, :driver) == [0, 0, 875.50, 0, 0]
  expect shares([:guest_unpaid_equally], post, :driver) == [218.88, 218.88, 218.87, 218.87, 0]
  expect shares([:guest_unpaid_host], post, :driver_first) == [93.88, 93.88, 593.87, 93.87, 0]
}

test "a buyout is at the market price or a refund, and is paid by those who stay" {
  (leaving, stayers) = (cast(:buyout, 0, 1), Party.split(:by_share, :stayers))
  expect shares([:shares_by_money, :price_market], leaving, stayers) == [2400, 0, 1200, 600, 0]
  expect shares([:shares_equal, :price_refund], leaving, stayers) == [2000, 0, 2000, 2000, 0]
}

test "a missing answer is asked for, and not guessed" {
  form = form_with([])
  expect read_in(form, cast(:dent_after_move, 0, 1), :split(:by_share, :usual))
    == :needs(:answers([:shares, :moving]))
  expect read_in(form, cast(:guest_wont_pay, 0, none), :driver) == :needs(:answers([:guest_unpaid]))
  expect read_in(form, cast(:buyout, 0, 1), :split(:equally, :stayers))
    == :needs(:answers([:price]))
}

test "a figure that's blank, or that's zero for all who would pay, is asked for" {
  var form = form_with([:moving_stops])
  by_miles = Party.split(:by_miles, :usual)
  form.change_neighbor(2, details => details.monthly_miles = none)
  expect read_in(form, cast(:service, 0, none), by_miles) == :needs(:figures(:by_miles))
  for seat in 0..3 {
    form.change_neighbor(seat, details => details.monthly_miles = 0)
  }

  expect read_in(form, cast(:service, 0, none), by_miles) is :assigns(_, _)
  expect read_in(form, cast(:service, 0, 3), by_miles) == :needs(:figures(:by_miles))
}

test "a job that was the mover's depends on the answer about handing over" {
  renewal = cast(:renewal_after_move, 0, 1)
  expect read_in(form_with([]), renewal, :named(2), line: 1) == :assigns(:job(2), none)
  expect read_in(form_with([]), renewal, :named(1), line: 1) == :needs(:answers([:handover]))
  expect read_in(form_with([:handover_keeps]), renewal, :named(1), line: 1)
    == :assigns(:job(1), none)
  expect read_in(form_with([:handover_turns]), renewal, :named(1), line: 1)
    == :assigns(:turns, none)
}

test "the largest bill can pass through the limit and then an unpaid guest" {
  var form = form_with([:guest_unpaid_equally])
  for _ in 0..2 { form.add_neighbor() }
  huge = Situation {
    ..cast(:guest_wont_pay, 0, none),
    lines: [Line { item: :guest_dent, figure: 9_999_999.96 }],
  }

  :assigns(:shares(split), _) =
    read_in(form, huge, :driver_first) else panic("it should be assigned")
  expect split.shares == List.filled(6, Usd.units(166_666_666)) + [0]
}
