// The place and the team that the player is considering, and what they would cost. None of it is
// saved.
import ./rules/grid { Place }
import ./rules/herd { Group }
import ./rules/quote
import ./rules/routine
import ./session

// The map shows the route to a place that's pointed at, but only the chosen one can be marched to.
pub var pointed: Place? = none
pub var chosen: Place? = none
var chosen_team: List<Int> = [0]

pub live team = session.played.herd.team(@chosen_team)
pub live goal: Place = @chosen else session.played.place
pub live offer = quote.offer(session.played, @team, @goal)

// The day that yesterday's two places would make behind today's team, unless it's refused.
pub live same_day =
  session.yesterday.map(places => routine.plan(session.played, @team, places)) else none

pub fn point_at(place: Place?) { @pointed = place }

pub fn choose(place: Place?) {
  @chosen = place
  @pointed = none
}

// A team is never empty, so its last member can't leave, and a group that has died out does
// nothing.
pub fn choose_team(members: [Int]) {
  if not members.is_empty() { @chosen_team = members }
}

pub fn choose_group(group: Group) { choose_team(session.played.herd.members_of(group)) }

pub fn join_or_leave(number: Int) {
  others = @team.filter(member => member != number)
  choose_team(if @team.has(number) { others } else { others + [number] })
}
