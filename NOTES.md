# Notes

## Open questions
- **What about someone who has eaten at a place, but only dishes that are now off its menu?** The brief doesn't let that place be ranked, yet they haven't "never tried anything" there. It's listed with the untried places, and says that what they rated is gone.
- **How are ties settled?** The brief only compares the worst-served person. If two places are level there, the next worst-served person decides, and so on up. Then the shorter walk wins, and then the name.
- **Is one star good enough?** The brief sets no least rating, so the best place is offered however poor it is, with a warning if someone's favorite has one or two stars.
- **Are ratings secret?** The brief shows everyone's favorites to the group, so they aren't. Every coworker sees who gave a dish how many stars.
- **May an organizer rename a rated dish to anything?** Today they may, and its ratings follow. So renaming a withdrawn Steak to Tofu and putting it back recommends a dish that nobody has eaten. The form warns of that. Locking a rated dish's name would prevent it, but would also keep typos.
- **Should deleting an unrated dish delete other people's notes about it?** It does, and nobody is told. Refusing would show the organizer that someone has a note. Dishes could instead only ever be taken off the menu.
- **Should disabling someone end the invitations that they sent?** It doesn't, so an admin who has left can come back through a second address that they invited earlier. The Office screen lists such an invitation, but not who sent it.
- **May two coworkers have the same name?** They may, and anyone can take another's. The list of who's coming then can't tell them apart, so the wrong one may be ticked. Names could be made unique.

## Rules that always hold
Who may do what:
- A **visitor** sees only the sign-in form. Nobody joins without an invitation.
- A **coworker** sees the menus, everyone's stars and today's lunch. They rate dishes, tick or untick anyone, and say where the group is going.
- An **organizer** also keeps the restaurants and menus, sets the office's time zone, and invites or disables coworkers. Only organizers and admins see email addresses.
- An **admin** is an organizer who also gives out roles.

Ratings:
- People can change only their own ratings. That goes for organizers and admins too.
- A person has at most one rating of a dish, from one to five stars.
- No change to a menu loses a rating. A dish that someone has rated can be taken off the menu, but can't be deleted.
- A dish never moves to another restaurant, so a rating only counts where it was given.
- A note that you keep about a dish is seen only by you.

Recommendations:
- A dish that's off the menu never supports a recommendation.
- A restaurant is ranked only when every person going has rated at least one dish that it still serves.
- Each person's order is a dish that they rated highest among those that are served there.
- No place ranks above one where the worst-served person would eat better.
- A place that's closed today isn't recommended. Every other place is either ranked, or listed apart with the people who have nothing to order there.

Days:
- A tick counts only on the day that it was made for.
- Nobody who has left has a tick. Disabling someone, or withdrawing their invitation, unticks them.
- Only today's lunch can be changed.

## Other rules that a user would notice
- The office has one group and one lunch a day. Both start afresh at midnight in the office's time zone, which is UTC until an organizer sets it. If setting it changes the date, everyone is unticked, and the app shows any place that was chosen for the new date.
- With nobody ticked, nothing is ranked.
- Of several dishes that someone likes equally, they'd order the one that they rated last.
- A dish that's off the menu can still be rated. Its ratings count again when it's put back, and stay with it when it's renamed.
- Someone who has been invited can be ticked before they've accepted. Someone who is disabled leaves the group, and their stars stay in each dish's average.
- Disabling someone who hasn't accepted ends their link for good. Once they're enabled, they need a new invitation.
- The group can choose any open place, ranked or not. A choice stays, with a warning, if its place closes, or if someone who's going has nothing rated there or a favorite of one or two stars. If two people choose at once, the first stands and the second is told.
- A restaurant can be closed on certain weekdays, or until further notice. It can be deleted only if it has no dishes and isn't any day's choice.
- Deleting an unrated dish deletes any notes about it.
- No two restaurants share a name, and nor do two dishes on one menu. Capitals, the kind or number of spaces, invisible characters, a curly apostrophe and a final dot make no difference, but accents do. Namesakes that are already saved stay, and can be edited.
- Pasting a menu only adds dishes. It doesn't change a price, or put back a dish that was taken off.
- A pasted line's price is its last number, if that has two decimals or $, € or £ beside it. Other forms, such as 12€50 and 1,200.00, stay in the name. A plain space always ends a name, so "Chicken 65 250.00" costs 250.
- A click outside a form's dialog does nothing. Cancel and Escape close it, and drop what was typed.
- Prices are optional, and have no currency. An order's total says "At least" if a price is missing.
