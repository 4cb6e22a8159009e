# Notes

## Rules that always hold
Who may do what:
- A **visitor** sees only the sign-in form. Nobody joins without an invitation.
- A **coworker** sees the menus, today's lunch, and who gave each dish how many stars. They rate dishes, tick or untick anyone, say where the group is going, pick their own dish, and place or reopen the order.
- An **organizer** also keeps the restaurants and menus, sets the office's time zone, and invites or disables coworkers. Only organizers and admins see email addresses.
- An **admin** is an organizer who also gives out roles.
- Whatever anyone's role, only you can change your ratings, pick your dish, and see or skip your questions.
- Only you see your note about a dish. Nothing shows an organizer whether anyone else has one.

Invitations:
- Once someone is disabled or demoted, no link that they sent gives anyone access that they could no longer give. A waiting link ends when its holder or its sender is disabled, when either is given a role after which the sender couldn't send it, or when a new one is sent. An invitation's sender is whoever last sent it.
- A link that has ended never works again, whoever is enabled or promoted, and even if its mail goes out later. "Forgot your password?" doesn't replace it.

Names:
- No change gives a person, a restaurant or a dish a name that another has. That includes people who are invited or disabled, and a dish is compared with the others on its menu.

Ratings and menus:
- A person has at most one rating of a dish, from one to five stars.
- No change to a menu loses a rating. A dish that has been rated, or is in a placed order, can be taken off the menu but can't be deleted.
- A dish never moves to another restaurant, so a rating only counts where it was given.
- After a whole menu is pasted, the restaurant serves exactly the dishes in it, and no other restaurant changes.
- No dish goes that the organizer wasn't told about, and none is deleted that they were told would only be taken off.
- A paste that's refused or cancelled changes nothing.
- A row of dots before a price never changes the value that's saved.
- A whole menu never removes a dish because of the kind of apostrophe, quote or hyphen in its name, or an invisible character beside its price.

Recommendations:
- A dish that's off the menu never supports a recommendation.
- A restaurant is ranked only when every person going has rated at least one dish that it still serves.
- Each person's favorite is a dish that they rated highest among those that are served there.
- No place ranks above one where the worst-served person would eat better.
- A place that's closed today isn't recommended. Every other place is either ranked, or listed apart with the people who have nothing to order there.

Picks and orders:
- No pick changes a rating or the ranking.
- A pick is for one day. It's dropped for good, even while the order is placed, when its person is unticked for any reason, the plan is changed or undone, or its dish is taken off or deleted. Cancelling the question about picks changes nothing.
- An order that isn't placed yet has exactly the people who are going, and only dishes that the chosen place serves.
- A placed order is exactly what the person who placed it saw, and never changes unless it's reopened on its own day.
- While an order is placed, nobody can pick, or change or undo the plan.

Days:
- A tick counts only on the day that it was made for, and only today's lunch can be changed.
- Nobody who has left has a tick. Disabling someone, or withdrawing their invitation, unticks them.

## Other rules that a user would notice
People:
- Someone who has been invited can be ticked before they've accepted, even if their link has ended. A disabled person's stars stay in each dish's average.
- Office names the sender of each waiting invitation, and says if its link has ended because someone was disabled or given another role. It doesn't say when a link's week has run out.
- Each invited person who isn't disabled has "Invite again" in their menu, for whoever may invite them. It mails a new link, and keeps their name and role.
- An invitation from before senders were saved says that its sender is unknown. No new role ends it, and nor does disabling anyone but its holder. If they were both disabled and enabled back then, Office can't tell that its link has ended.
- A new ADMIN_EMAIL adds its admin under the first free name of Admin, Admin 2, Admin 3 and so on.

Names:
- Capitals, the kind or number of spaces, invisible characters, the kind of apostrophe, of double quote or of hyphen or dash, and a final dot make no difference to a name. Accents do, and a hyphen differs from a space.
- A person's name that's taken is refused by its field, with advice to add a surname or an initial, and a refused invitation saves and mails nothing. People may respell their own name. Renaming someone, or withdrawing their invitation, frees the old one.
- Namesakes that are already saved stay, and can be edited. One who takes a different name can't change back while the other has it.

The ranking and the plan:
- The office has one group and one lunch a day. Both start afresh at midnight in the office's time zone, which is UTC until an organizer sets it. If setting it changes the date, everyone is unticked, and Today shows any place that was chosen for the new date, and any order that was placed on it, which can then be reopened.
- With nobody ticked, nothing is ranked.
- Of several dishes that someone likes equally, their favorite is the one that they rated last.
- If two places are level for the worst-served person, the next worst-served person decides, and so on up. Then the shorter walk wins, and then the name.
- The best place is offered however poor it is, with a warning if someone's favorite has one or two stars.
- A place where someone has rated only dishes that are off the menu is listed with the untried places, and says that what they rated is gone.
- The group can choose any open place, ranked or not. A choice stays, with a warning, if its place closes, or if someone who's going has nothing rated there or a favorite of one or two stars. If two people choose at once, the first stands and the second is told.

Picks and orders:
- Once a place is chosen, its order is above the ranking, and only it has "Copy the order". Each person going has their pick, or else their favorite there, marked as such, or else "Still to choose". Your own line shows your note. The copy ends by naming anyone who has no dish.
- Anyone going can pick any dish that's served there, and change or clear their pick. The list has the best average first, before rounding, with unrated dishes last and ties by name.
- "Nobody", "Undo" and choosing another place ask first if the screen shows an unplaced order with any picks, and name the people whose picks would go, including you. Confirming acts on the people and the plan that were on the screen at the press, and also drops a pick that was made during the question. If the button goes meanwhile, because the order is placed or the place moves in the ranking, the question closes and nothing changes.
- If someone's pick is taken off or deleted, their line says so, even once it's put back. That lasts until they pick again, or until the pick would have been dropped anyway.
- "We've ordered" is refused if nobody is going, the place is closed today, the order is already placed, or a person, dish, price or name in it differs from what was on the screen at the press. Picking the dish that you already had as your favorite changes none of those.
- A placed order keeps its names and prices as they were, and the name of whoever placed it. It doesn't mark favorites, and says "No dish" for anyone who was still to choose. Today names anyone who's ticked but isn't in it. Reopening it asks first, and discards it.
- Prices are optional, and have no currency. An order's total says "At least" if a price or a dish is missing. With no price at all, a card in the ranking has no total, and the chosen place's order says "At least 0.00".
- Each lunch in "Where we went lately" can show its placed order, if it had one.
- Today asks how each dish was that you haven't rated and that was yours in an order placed today or in the six days before. Each is asked about once, latest first, by the names that it and its place have now, even if it's off the menu. Clearing your rating brings the question back.
- "Skip" rates nothing, and stops the question until you have that dish on a later day than the one that you were asked about.

Restaurants and dishes:
- A restaurant can be closed on certain weekdays, or until further notice. It can be deleted only if it has no dishes and isn't any day's choice.
- A dish that's off the menu can still be rated, and its ratings count again when it's put back.
- Deleting a dish deletes any notes about it. Its confirmation says so, and that taking it off the menu would keep them.
- A click outside a form's dialog does nothing. Cancel and Escape close it, and drop what was typed.

Whole menus:
- "This is the whole menu" is unticked whenever the form opens.
- A dish that's already there takes its line's price, or keeps its own if the line has none, and keeps its spelling and description. If several lines name one dish, the first counts, even if it has no price. A dish that's off the menu and isn't named is left alone.
- If a line names saved namesakes, each one that's served stays and takes its price. If none is served, only the oldest is put back.
- The question names the dishes to be deleted, with the warning about notes, apart from those to be taken off. Cancelling it keeps the pasted text. Closing the form before the server has said what would go cancels the paste.
- A whole menu is refused, saying that the menu has changed, if other dishes would go than were named, or one of them has been renamed. One that has been rated or ordered in the meantime is taken off instead of deleted.
- Afterwards, the organizer is told how many dishes were added, repriced, put back and removed. One that's put back counts only as that, and one that's taken off counts as removed.

Pasted lines:
- A line is read as it looks, whatever invisible characters it has, and its name keeps them. One between a letter and a price counts as a space.
- A price is set apart from its name by a space, a dash, a colon, a comma or a row of dots, which is an ellipsis or two or more dots, with or without spaces. A plain space always ends a name, so "Chicken 65 250.00" costs 250. A plus before a price is dropped, as in "Extra cheese +2.00", and "Pie .75" costs 0.75.
- A line that holds a number with two decimals, or with a sign beside it, is refused unless it's a name and then a price that's set apart. "No.12" is no such number. These are refused:
  - a price alone, or one with something after it, as in "6.50" and "Soup 7.50 (v)"
  - a price in pieces, or one mark between two digits, as in "Soup 12€50", "Feast 1,200.00" and "Chicken 65-3.00"
  - two prices with a slash or just a dash between them, as in "Soup 4.50 / 6.50" and "Soup $4-$6"
  - a minus, which is one short dash that touches the price and not the name, as in "Refund -3.00" and "Refund:–3.00". A long dash (—) is never a minus.
- The refusal names the first such line and says how to write it, and the text stays in the form. A blank paste is told "Paste at least one dish."
