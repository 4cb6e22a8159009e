// The first screen: who is coming, and where they should go.
import icons { Icon }
import locale
import ../../src/group
import ../../src/lunches
import ../../src/orders
import ../../src/questions
import ../../src/suggestions { Suggestions }
import ./group_picker { GroupPicker }
import ./layout { Shell }
import ./lunch_plans { ChooseButton, ChosenBanner, Plan, RecentLunches }
import ./order_card { OrderCard }
import ./question_list { QuestionList }
import ./ranked_places { BestPlace, RunnerUp }
import ./standing_picks { pickers_in }
import ./unranked_places { UnrankedPlaces }

view TodayScreen() at "/" in Shell {
  live roster = await Server.group.roster()
  live suggested = await Server.suggestions.today()
  live plans = await Server.lunches.plans()
  live order = await Server.orders.today()
  live to_rate = await Server.questions.mine()
  live plan = Plan { decision: @plans.decision, pickers: pickers_in(@order) }

  // Nothing is saved at midnight, so a screen that's left open has to ask whether it's a new day.
  task notice_new_day {
    loop {
      await sleep(10m)
      Server.refresh()
    }
  }

  <title>"Today's lunch"</title>
  <header>
    <hgroup>
      <h1>"Where shall we eat?"</h1>
      <p>{locale.date(@roster.day, :full)}</p>
    </hgroup>
  </header>
  <div class="today">
    <GroupPicker roster={@roster} pickers={@plan.pickers}/>
    <div class="stack results">
      if @plans.today is some(lunch) {
        <ChosenBanner lunch={lunch} plan={@plan} suggested={@suggested}/>
      }
      if @order is some(order) { <OrderCard today={order}/> }
      if not @to_rate.is_empty() { <QuestionList questions={@to_rate}/> }
      if @roster.coworkers.any(it => it.is_coming) {
        <Ranking suggested={@suggested} plan={@plan}/>
      } else {
        <NoRanking title="Tick who's coming">
          "You'll see the place where the worst-served person still eats well."
        </NoRanking>
      }
      if not @plans.recent.is_empty() { <RecentLunches recent={@plans.recent}/> }
    </div>
  </div>
}

view Ranking(suggested: Suggestions, plan: Plan) {
  // Once a place is chosen, the real order is the only one to copy.
  live may_copy = plan.decision.restaurant_id is none

  if suggested.ranked.first() is some(best) {
    <BestPlace ranked={best} may_copy={@may_copy}>
      <ChooseButton class="primary" place={best.place} plan={plan}/>
    </BestPlace>
  } else {
    <NoRanking title="No open place has something for everyone">
      "A place is ranked once each of you has rated a dish on its menu."
    </NoRanking>
  }

  if suggested.ranked.size > 1 {
    <div>
      <h2>"Next best"</h2>
      for i, ranked in suggested.ranked[1..] key ranked.place.id {
        <RunnerUp position={i + 2} ranked={ranked} may_copy={@may_copy}>
          <ChooseButton place={ranked.place} plan={plan}/>
        </RunnerUp>
      }
    </div>
  }

  if not suggested.unranked.is_empty() {
    <UnrankedPlaces places={suggested.unranked}>
      view choose_button(place) {
        <ChooseButton class="small" label="Try it anyway" place={place} plan={plan}/>
      }
    </UnrankedPlaces>
  }
  if not suggested.closed.is_empty() {
    <p class="muted">"Closed today: {locale.list(suggested.closed.map(it => it.details.name))}."</p>
  }
}

view NoRanking(title: Str, children: view()) {
  <div class="empty">
    <Icon name={icons.soup}/>
    <h2>{title}</h2>
    <p>children()</p>
    <a href="/restaurants">"See the restaurants"</a>
  </div>
}
