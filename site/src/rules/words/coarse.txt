abo anal arse ass bimbo bint bitch boner boob bugger chink clit cock coolie coon crap crappy cretin
cum cunt dago darkie darky dick dildo dyke fag faggot fagot fanny floozy fuck fucked fucker gimp
gipsy gook gringo gyp gypsy harlot homo honky hooker horny hussy injun jap jism jizz kaffir kike
kraut lascar lesbo limey midget minge mong negro nig nigga nigger nonce paki papist pecker pikey
piss pissed poof porn porno prick pussy queer quim rape retard sambo shag shat shit shite shitty
sissy skank slitty slut slutty spaz spic spick spunk squaw tard tit titty tosser tranny turd twat
wank wanker wench whitey whore wog wop yid
