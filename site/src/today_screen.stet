// The first screen: who is coming, and where they should go.
import locale
import ../../src/group
import ./group_picker { GroupPicker }
import ./layout { Shell }

view TodayScreen() at "/" in Shell {
  live roster = await Server.group.roster()

  // Nothing is saved at midnight, so a screen that's left open has to ask whether it's a new day.
  task notice_new_day {
    loop {
      await sleep(10m)
      Server.refresh()
    }
  }

  <title>"Today's lunch"</title>
  <header>
    <hgroup>
      <h1>"Where shall we eat?"</h1>
      <p>{locale.date(@roster.day, :full)}</p>
    </hgroup>
  </header>
  <div class="today">
    <GroupPicker roster={@roster}/>
  </div>
}
