# Reviews

## 2027-01-08, at 8d778ae
Three bugs, all in reading a pasted menu. None was found in the ranking, the orders or who may do what, and nothing panicked.

### Bugs
**1. A whole-number price after spaced dots is saved at a hundredth of its value, with no warning.**
- Input: a menu has Burger at 12.00. Paste `Burger . . . . . .14 €` with "This is the whole menu" ticked. `Burger . . . . . .14$` and `Burger . . . . . .14` do the same, and so does adding a dish with the box unticked.
- Right: with the € or $, Burger costs 14.00. NOTES.md says that the price is the last number if it has a sign beside it, and a row of dots is how a printed menu leads up to a price. `Burger......14 €` and `Soup . . . . . . 7 €` are read rightly. With no sign, the line has no price.
- Seen: Burger costs 0.14. Nothing is asked, and the organizer is only told that it was repriced. Today shows "Burger 0.14" and "Total 0.14".

**2. The curly apostrophe ‘ makes a different name, though ’ doesn't.** Word processors and phones put that one at the start of a word, as in ‘n’ and ‘Nduja.
- Input: a menu has `Mac 'n' cheese`, which Ann gave five stars, and Soup, which she gave two. She's ticked. Paste `Mac ‘n’ cheese 9.50` and `Soup 6.00` as the whole menu.
- Right: nothing is asked, the dish is repriced, and the place keeps five stars. NOTES.md says that a curly apostrophe makes no difference to a name.
- Seen: the organizer is asked to remove `Mac 'n' cheese`, which is in what they pasted. Confirming takes it off and adds an unrated twin, so the place drops to two stars.
- Also seen: if the dish is off the menu, a plain paste of `Mac ‘n’ cheese 9.00` serves it afresh, and says "Added 1 dish." in place of "Still off the menu". And `Pat O'Neil` and `Pat O‘Neil` can both be invited.

**3. A price isn't read if it comes straight after a dash, a colon, a comma or the last of some spaced dots.**
- Input: a menu has Burger at 12.00. Paste one of `Burger—14.00`, `Burger:$14`, `Burger,14.00` or `Burger . . . . . .14.00` as the whole menu.
- Right: Burger is repriced to 14.00. NOTES.md says that a line's price is its last number if that has two decimals or a sign beside it. Its exceptions are other forms of the number, such as 12€50, and these are plain ones.
- Seen: the organizer is asked to remove Burger. Confirming deletes it, and adds a dish with no price whose name is the whole line. With the box unticked, that dish is added with no question.

### For the owner to decide
These follow the rules as they're written, but could hurt someone.
- **Should a whole menu show what it read before it saves?** It names only the dishes that go, so a misread price or name is saved unseen. `Feast 1 200,00 €`, with plain spaces, becomes "Feast 1" at 200.00. `Cola 0,33` becomes "Cola" at 0.33, and removes a saved "Cola 0,33". `Soup $6.5`, a heading, and a price on its own line each become a dish with no price.
- **Should kinds of hyphen and double quote count as one?** `Stir‑fry` with a no-break hyphen doesn't match `Stir-fry`, nor `12” pizza` match `12" pizza`. As in bug 2, a whole menu then asks to take off the rated dish, and adds a twin with no ratings.
- **Should an invitation from before senders were saved outlive its sender?** Its link works until its week runs out, whoever is disabled. In src/earlier_data.tests, which I ran, it lets someone in after the first admin has been disabled. NOTES.md names a like gap for people who were promoted back then, which I didn't set up.

### What I tried
- **The built server against a model of my own:** 6,000 random whole menus, ratings, ticks, plans, picks and orders, with six hard kills. The menus, counts, ranking, order and questions agreed after every step.
- **Other callers:** every export as a visitor, and every organizer's export as a coworker. Inviting over an accepted, a disabled and a higher-ranked account, a forgotten password on an ended link, ADMIN_EMAIL set to a taken address, and looking for a coworker's note in the replies. Of 16 whole menus sent at once, just one was saved.
- **Text:** some 80 ways to write a price, some 20 pairs of names, and bad time zones. Also a new zone that changes the date, and back again, over a placed order.
- **The page, in Chromium:** leaving the paste by Cancel, Escape, Back and reload, before and during its question. Double clicks, a slow network, a restart during the question, and a dish taken off while its note, its editor or its deletion was open. A question of 43 dishes on a phone, and prices typed in English, German and French browsers.
- **Size:** a menu of 1,000 dishes opens in under 3 s, and one of 10,000 in 30 s. A whole menu that would remove 30,000 dishes is refused as too large, and changes nothing. No real menu is near either, so I don't count those.

## 2027-01-08, a second look, at b88e1a1
One more bug, again in reading a pasted price. The code is as it was above, so those three bugs stand. None was found in accounts, mail, upgrades, the saved data or the other screens, and nothing panicked.

### Bugs
**1. A price isn't read if an invisible direction mark is beside it.** Text that's copied from a web page can carry these, and the organizer can't see anything wrong with the line.
- Input: a menu has Soup at 6.50, which Ann gave five stars, and Wrap at 9.00, which she gave two. She's ticked. Paste `Soup 7.50` followed by U+200E, and `Wrap 9.00`, as the whole menu.
- Right: nothing is asked, Soup costs 7.50, and the place keeps five stars. NOTES.md says that a line's price is its last number if that has two decimals, and that invisible characters make no difference to a name. With U+200B, U+2060 or U+FEFF in the same spot, the line is read rightly.
- Seen: the organizer is asked to remove Soup, which is in what they pasted. Confirming takes it off, and adds an unrated dish named "Soup 7.50" with no price, so the place drops to two stars.
- Also seen: the price is missed with U+200E just before the number, U+202C or U+00AD just after it, and U+200F between it and ` €`. If Soup is off the menu, a plain paste of the first line adds that twin with no question.

### For the owner to decide
- **Should "Nobody" and "Undo" ask before they drop other people's picks?** One press of either drops every pick for good, with no question. After "Nobody" and then "Everyone", the order looks ready, but has favorites or "Still to choose" in place of what people picked. NOTES.md says that picks are dropped, but the screen doesn't.
- **Should a price count if something follows it?** `Soup 7.50 (v)`, `Soup 7.50*` and `Soup $7.50.` each keep the price in the name, so a whole menu asks to remove Soup. The form says that a line can *end* with a price, but NOTES.md says that it's the line's *last number*, which these are.
- **Should a link still work if its holder was promoted before promotions ended links?** This is the gap that the review above didn't set up. On 23460a9, an organizer invited Di as a coworker, and an admin made her an admin. After upgrading, the organizer's link let her in as an admin.
- **Should Office say when an invitation can't be used?** One whose address the mail relay refused, and one whose week has run out, both look like any that's waiting. Only the server's log tells of the refusal.
- **Should inviting an address that's already invited say so?** Bo was waiting as an organizer. An admin invited "Cy" as a coworker at Bo's address, which renamed and demoted Bo, and ended his link, with no warning.

### What I tried
- **Accounts and mail:** 14 odd addresses, a reset link across disabling and enabling, two admins disabling each other at once, and restarting with the ADMIN_EMAIL of a disabled admin. Four forms of SITE_URL, and a relay that was down, slow or refusing, with a hard kill while mail was waiting.
- **Saved data:** upgrading what the builds of fe967cc and 23460a9 had saved, with namesakes, leavers and waiting links. Going back was refused, since it would have lost an order. A second server on the same folder was refused, and so was a log that was halved, emptied, deleted or had a bit flipped. One with a torn end lost its last change, and said so.
- **The page, in Chromium:** cancelling the forms for dishes, restaurants and notes, and two organizers editing one dish or restaurant. Quick ratings, ticks and picks on a slow network, rating offline, and double clicks on Today. Signing out, or losing the session, with a note open, and being demoted with Office open. Nine windows at once, plain HTTP on a local name, and long, right-to-left and HTML-like names on a phone.
- **Time, in scenes:** Today left open over midnight with an order placed, and a link after eight days.
- **Size:** with 101 people ticked and 50 menus of 100 dishes, the ranking took 0.3 s, and a tick reached 15 open screens in 0.5 s.
- **Too small to count:** typing a whole time zone's name and then tapping Save says "This form hasn't finished loading", and a second tap saves it.
- **Not tried:** `stet deploy docker` and out/backup, which need a tool that this copy of Stet lacks. `stet release --verify` made a release, but lacked the tool to verify it.
