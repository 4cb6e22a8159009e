# Notes

## Open questions
- **Should more lines with two prices be refused?** The ticket lists the lines to refuse, and says that others are read as before. So "Soup 4.50 - 6.50", "Soup 4.50 6.50" and "Soup 4 / 6.50" each cost 6.50, with the rest as their name. A line that has only a direction mark also still becomes a dish.
- **Is a dot that stands apart from a row of dots its last?** It's taken to be, since a row may be spaced. So "Pie ..... .75 €" costs 75, and with no sign it's refused.

## Rules that always hold
Who may do what:
- A **visitor** sees only the sign-in form. Nobody joins without an invitation.
- A **coworker** sees the menus, everyone's stars and today's lunch. They rate dishes, tick or untick anyone, say where the group is going, pick their own dish, and place or reopen the order.
- An **organizer** also keeps the restaurants and menus, sets the office's time zone, and invites or disables coworkers. Only organizers and admins see email addresses.
- An **admin** is an organizer who also gives out roles.

Invitations:
- Once someone is disabled or demoted, no link that they sent gives anyone access that they could no longer give. An invitation's sender is whoever last sent it.
- Promoting an invited person ends their link if its sender couldn't send it now, whether or not that sender was ever demoted.
- A link that has ended never works again, whoever is enabled or promoted. "Forgot your password?" doesn't replace it.

Names:
- No change gives someone a name that another person has, even one who is invited or disabled. People's names count as the same just as those of dishes do.

Ratings:
- People can change only their own ratings. That goes for organizers and admins too.
- A person has at most one rating of a dish, from one to five stars.
- No change to a menu loses a rating. A dish that someone has rated can be taken off the menu, but can't be deleted.
- A dish never moves to another restaurant, so a rating only counts where it was given.
- A note that you keep about a dish is seen only by you. Nothing shows an organizer whether anyone else has one.

Pasted menus:
- After a whole menu is pasted, the restaurant serves exactly the dishes in it, and no other restaurant changes.
- No dish goes that the organizer wasn't told about, and none is deleted that they were told would only be taken off.
- A paste that's refused or cancelled changes nothing.
- A row of dots before a price never changes the value that's saved.
- A whole menu never removes a dish because of the kind of apostrophe, quote or hyphen in its name, or an invisible character beside its price.

Recommendations:
- A dish that's off the menu never supports a recommendation.
- A restaurant is ranked only when every person going has rated at least one dish that it still serves.
- Each person's order is a dish that they rated highest among those that are served there.
- No place ranks above one where the worst-served person would eat better.
- A place that's closed today isn't recommended. Every other place is either ranked, or listed apart with the people who have nothing to order there.

Orders:
- Only you can pick your dish, whatever anyone's role. No pick changes a rating or the ranking.
- An order that isn't placed yet has exactly the people who are going, and only dishes that the chosen place serves.
- A pick is for one day. It's dropped for good when its person is unticked for any reason, the plan is changed or undone, or its dish is taken off or deleted.
- Cancelling the question about picks changes nothing.
- A placed order is exactly what the person who placed it saw, and never changes unless it's reopened on its own day.
- While an order is placed, nobody can pick, or change or undo the plan.
- A dish in a placed order can be taken off the menu, but can't be deleted.
- Only you are asked how your dish was, and only you can skip the question.

Days:
- A tick counts only on the day that it was made for.
- Nobody who has left has a tick. Disabling someone, or withdrawing their invitation, unticks them.
- Only today's lunch can be changed.

## Other rules that a user would notice
- The office has one group and one lunch a day. Both start afresh at midnight in the office's time zone, which is UTC until an organizer sets it. If setting it changes the date, everyone is unticked, and the app shows any place that was chosen for the new date, and any order that was placed on it. That order can then be reopened.
- With nobody ticked, nothing is ranked.
- A place where someone has rated only dishes that are off the menu is listed apart, with the untried places, and says that what they rated is gone.
- If two places are level for the worst-served person, the next worst-served person decides, and so on up. Then the shorter walk wins, and then the name.
- There's no least rating. The best place is offered however poor it is, with a warning if someone's favorite has one or two stars.
- Stars aren't secret. Every coworker sees who gave a dish how many.
- An organizer may rename a rated dish, after a warning that its ratings go with it.
- Of several dishes that someone likes equally, they'd order the one that they rated last.
- A dish that's off the menu can still be rated. Its ratings count again when it's put back, and stay with it when it's renamed.
- Someone who has been invited can be ticked before they've accepted. Someone who is disabled leaves the group, and their stars stay in each dish's average.
- Disabling someone who hasn't accepted ends their link for good. Once they're enabled, they need a new invitation.
- Disabling someone ends the link of every waiting invitation that they sent. Demoting them ends each one that they couldn't send now, going by the invited person's present role. People who have accepted aren't affected.
- A link whose holder was promoted before promotions ended links keeps working, until its holder or its sender is next given a role.
- Someone whose link has ended stays in the office, with any tick, and can still be ticked. A mail that was still waiting to go is sent, but its link is refused.
- Office names the sender of each waiting invitation, and says if its link has ended because someone was disabled or given another role. It doesn't say when a link's week has run out.
- Each invited person who isn't disabled has "Invite again" in their menu, for whoever may invite them. It mails a new link, ends the old one, and keeps their name and role.
- An invitation from before senders were saved has no known sender, says so, and keeps working whoever else is disabled, and whoever is given a role. If its holder was both disabled and enabled back then, Office can't tell that its link has ended.
- A name that's taken is refused by its field, with advice to add a surname or an initial. A refused invitation saves and mails nothing. Renaming someone, or withdrawing their invitation, frees the old name.
- People may respell their own name. Namesakes that are already saved stay, and everything works for them, including that. One who takes a different name can't change back while the other has it.
- A new ADMIN_EMAIL adds its admin under the first free name of Admin, Admin 2, Admin 3 and so on.
- The group can choose any open place, ranked or not. A choice stays, with a warning, if its place closes, or if someone who's going has nothing rated there or a favorite of one or two stars. If two people choose at once, the first stands and the second is told.
- Once a place is chosen, ranked or not, its order is above the ranking, and only it has "Copy the order". Each person going has their pick, or else their favorite there, marked as such, or else "Still to choose". Your own line shows your note. The copy ends by naming anyone who has no dish.
- Anyone going can pick any dish that's served there, and change or clear their pick. The list has the best average first, unrated dishes last, and ties by name. It compares averages before they're rounded.
- "Nobody", "Undo" and choosing another place ask first if the screen shows an unplaced order with any picks, and name the people whose picks would go, including you. With no picks they ask nothing, and unticking one person never asks.
- Confirming that does what the press would have done, to the people and the plan that were then on the screen. It also drops a pick that was made during the question. If the button goes meanwhile, because the order is placed or the place moves in the ranking, the question closes and nothing changes.
- If someone's pick is taken off or deleted, their line says so, even once it's put back. That lasts until they pick again, or until the pick would have been dropped anyway.
- "We've ordered" is refused if nobody is going, the place is closed today, the order is already placed, or a person, dish, price or name in it differs from what was on the screen at the press. Picking the dish that you already had as your favorite changes none of those.
- A placed order keeps its names and prices as they were, and the name of whoever placed it. It doesn't mark favorites, and says "No dish" for anyone who was still to choose. Today names anyone who's ticked but isn't in it.
- Any coworker can reopen the order that day, after confirming. That discards it. Picks that were dropped while it was placed stay dropped.
- Today asks how each dish was that you haven't rated and that was yours in an order placed today or in the six days before, even if it's off the menu. Each is asked about once, latest first, by the names that it and its place have now. Clearing your rating brings the question back.
- "Skip" rates nothing, and stops the question until you have that dish on a later day than the one that you were asked about.
- Each lunch in "Where we went lately" can show its placed order, if it had one.
- A restaurant can be closed on certain weekdays, or until further notice. It can be deleted only if it has no dishes and isn't any day's choice.
- Deleting an unrated dish deletes any notes about it. Its confirmation says so, and that taking it off the menu would keep them, in the same words whether or not anyone has a note.
- No two restaurants share a name, and nor do two dishes on one menu. Capitals, the kind or number of spaces, invisible characters, the kind of apostrophe, of double quote or of hyphen or dash, and a final dot make no difference. Accents do, and a hyphen differs from a space. Namesakes that are already saved stay, and can be edited.
- A blank paste is told "Paste at least one dish."
- Pasting a menu only adds dishes, unless "This is the whole menu" is ticked. That box is unticked whenever the form opens.
- In a whole menu, a dish that's already there takes its line's price, or keeps its own if the line has none. It keeps its spelling and description, and is put back if it was off the menu. If several lines name one dish, the first counts, even if it has no price.
- A served dish that a whole menu leaves out is deleted, or taken off the menu if it has been rated or is in a placed order. One that was already off the menu is left alone.
- If any dish would go, the organizer is asked first. The question names those to be deleted, with the warning about notes, apart from those to be taken off. Cancelling it keeps the pasted text. Closing the form before the server has said what would go cancels the paste.
- A whole menu is refused, saying that the menu has changed, if other dishes would go than were named, or one of them has been renamed. One that has been rated or ordered in the meantime is taken off instead of deleted, and one that was to be taken off still is, even if its last rating has gone.
- Afterwards, the organizer is told how many dishes were added, repriced, put back and removed. One that's put back counts only as that, and one that's taken off counts as removed.
- If a line of a whole menu names saved namesakes, each one that's served stays and takes its price. If none is served, only the oldest is put back.
- A pasted line's price is the number that it ends with, if that has two decimals or $, € or £ beside it. A plain space always ends a name, so "Chicken 65 250.00" costs 250.
- A space, a dash, a colon, a comma or a row of dots sets a price apart from its name. One mark between two digits doesn't, nor does a dash between two prices, as in "$4-$6", nor a minus. That's one short dash that touches the price and not the name, as in "Refund -3.00" or "Refund:–3.00". A long dash (—) is never a minus.
- A pasted line is read as it looks, whatever invisible characters it has, and its name keeps them. One between a letter and a price counts as a space.
- A row of dots is two or more, with or without spaces, or an ellipsis. Its last dot is never a decimal point, so "Wrap . . .14 €" costs 14, and "Wrap . . .14" is refused. "Pie .75" costs 0.75.
- A paste is refused if a line is only a price, ends with two prices that have a slash between them, or has no price that can be read at its end but holds a number with two decimals or a sign beside it. That includes 12€50, 1,200.00 and "7.50 (v)", but not "No.12". The refusal names the first such line and says how to write it, and the text stays in the form.
- A click outside a form's dialog does nothing. Cancel and Escape close it, and drop what was typed.
- Prices are optional, and have no currency. An order's total says "At least" if a price or a dish is missing. With no price at all, a card in the ranking has no total, and the chosen place's order says "At least 0.00".
