THE LIGHTHOUSE GOOSE
A farce for four hands

ACT I
SCENE 1. The kitchen

[Night, and a gale. MABEL is polishing a spoon. Enter OTTO, dripping.]

OTTO: Mabel, the inspector's boat is in the bay, and the great lamp has gone out.
MABEL: Then light it again, and wipe your feet.
OTTO: I can't. There is something sitting on the wick.
MABEL: What sort of something?
OTTO: White. Wide. It looked at me as though I owed it money.
GOOSE: (from above) You do owe me money.
OTTO: There! Did you hear that?
MABEL: I heard nothing but the wind. Fetch the ladder.
OTTO: The tall one, with the missing rung?
MABEL: Yes.
OTTO: If I fall, tell Mother that I died at my post.
MABEL: I shall tell her that you died on my clean floor.

[Exit OTTO. A long clatter.]

SCENE 2. The lamp room

[The GOOSE is on the lamp, knitting.]

GOOSE: Shut the door, there's an egg in here.
OTTO: Madam, you are sitting on government property.
GOOSE: It is the only warm seat for forty miles.
MABEL: (climbing in) There are ships out there, and they need that light.
GOOSE: And I need nine more hours. Have you ever hatched anything?
MABEL: Only plots.
OTTO: Somebody is knocking. Oh, Mabel, whatever shall we do?
MABEL: Put a lampshade on her, and let me do the talking.
MABEL & OTTO: Coming, Inspector!

ACT II
SCENE 1. The stairs

[INSPECTOR CRANE leads the way, with a notebook.]

CRANE: Two hundred and twelve steps, and the regulations allow two hundred.
MABEL: We keep the others as spares.
GOOSE: (from above) Honk.
CRANE: One moment. Did you hear that?
MABEL: I heard nothing but the foghorn. It has a cold.
CRANE: I should like to see this foghorn.
OTTO: It's very shy.
CRANE: Miss Mabel, is there livestock on these premises?
MABEL: Yes, but he is my brother, and we are fond of him.
CRANE: I can see from this window that the great lamp has gone out.
MABEL: Only for a walk. It will be back by ten.

SCENE 2. The lamp room again

[The GOOSE wears a lampshade. Under her, something glows.]

CRANE: That lamp has feet.
OTTO: It's the new portable model.
GOOSE: Hush, all of you. It's starting.
[A crack. Golden light fills the room, and sweeps the sea.]
CRANE: Great heavens! Ninety thousand candles, and it runs on breadcrumbs.
OTTO: They'll promote us. They'll send us to the mainland. Oh, whatever shall we do?
MABEL: Put the kettle on, and ask her for eleven more.
GOOSE: First there is the matter of my money.
MABEL & OTTO: Good night, Inspector!

[Curtain.]
