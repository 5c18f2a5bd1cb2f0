# Thumping the Tweed

A rhythm game about waulking, the Hebridean way of shrinking new tweed by thumping it round a table to a song. Five neighbors sing and thump, each with an uneven habit, and you try to make the twelve sections of the loop shrink alike. The page synthesizes all of its sound. The tune is its own, and the syllables mean nothing.

    stet run --watch    # serves the page, and prints its address
    stet test           # runs the tests, a few of which need Chromium
    stet prove          # proves the claims

It's written in Stet, whose pages are experimental. It has only been tried in Chromium.

## How to play

- **Tap** Space, the table or the pad within 150 ms of the beat, to pass the cloth. If you miss, it stays where it is, and the neighbors pound the same sections again.
- **Hold** for 270 ms to lean. That passes the cloth too, and takes 10 mm from your section where a tap takes 1.
- **Listen.** Slack cloth rings and tight cloth thuds. Chalk marks compare each section with the average, unless you play by ear alone.
- **Pause** with Escape. The circle also waits if you leave the window, or press nothing for about eight beats.

A song takes about a minute and a half. The bolt is then measured, and graded by how much its longest and shortest sections differ. There are three tweeds, each with its own pace and musical mode, and the browser remembers your best for each.

## The rules, and how they're checked

These are **proved**:

- A pass moves every section exactly one place on. The cloth is passed once for each tap or lean that's played, and at no other time.
- Sections never change order, and no thump, beat or pause makes one longer.
- A thump shrinks only the section that it lands on, by its force, down to solid felt at 540 mm. On each beat, your section gets just your stroke.
- Each thump in the song is given the tone of the section at its place. A tighter section's tone is always lower, duller and shorter.
- As a verse ends, the leader picks the next from the cloth as it is then: a line for each 15 cm still to shrink, rounded up, from two lines to eight. She stops if, and only if, 5 cm or less is left.
- The figure that's graded is the greatest difference between any two sections.

These are **only tested**:

- Turning presses into taps, leans and misses, and the handling of keys, fingers and pauses.
- That the samples have the pitch and dullness that a tone asks for, and that the page sends the right sounds to the speaker.
- The neighbors' habits, the tune, the grades, the saved bests, and that keeping time brings the song to an end.
- That the figures and drawings agree with the cloth, and that the cloth that's shown partway through a beat never grows.
- That the game can be won by ear. One test earns five stars from nothing but the pitch of its own thumps.

The sound's timing and levels were measured once in a real browser, but nobody has judged it by ear. The song is sent early to allow for a device's delay, by up to about 200 ms. Your own thump can't be, so wireless headphones will make it lag.

## The code

In site/src, rules/ has the game, with no vars or views, and music/ has the tune and the synthesizer. game.stet has the state and the clock, and views/ draws it.

The page uses Stet's look and icons. It leaves out extra/data_table, because the measurements are a drawing of the bolt and not a table; widgets/dialog, because a pause should leave the cloth in view; and widgets/shortcuts, which doesn't hear a key being let go.
