ABO ASS CUM FAG GYP JAP KKK LEZ NIG SEX TIT WOG WOP YID

ABOS ANAL ANUS ARSE BDSM BINT BOOB CLIT COCK COON CRAP CUMS CUNT DAGO DAMN DICK DONG DYKE FAGS
FECK FUCK GIMP GOOK GYPO GYPS HEEB HELL HOMO JAPS JISM JIZZ KIKE MILF MONG NAZI NIGS NUDE ORGY
PAKI PEDO PERV PIMP PISS POOF POON PORN PUBE QUIM RAPE SEXT SEXY SHAG SHAT SHIT SLUT SMUT SPAZ
SPIC SPIK TARD TITS TURD TWAT WANK WOGS WOPS YIDS

ARSED ARSES ASSES BIMBO BINTS BITCH BONER BOOBS BOOBY BOONG CHINK CHODE CLITS COCKS COONS CRAPS
CUNTS DAGOS DAMNS DARKY DICKS DILDO DONGS DYKES FAGGY FAGOT FANNY FECKS FUCKS GIMPS GOOKS GYPPO
HEEBS HOMOS HONKY HORNY HUSSY INJUN KAFIR KIKES KINKY KRAUT LABIA LESBO LEZZY MILFS MINGE MONGS
NAZIS NEGRO NIGGA NONCE NUDES PAEDO PAKIS PEDOS PENIS PERVS PERVY PIKEY PIMPS PISSY POOFS PORNO
PORNS PORNY PRICK PUBES PUBIC PUSSY QUEEF QUEER QUIMS RAPED RAPER RAPES RAPEY SAMBO SEMEN SEXED
SEXES SEXTS SHAGS SHITE SHITS SKANK SLUTS SMUTS SPAZZ SPERM SPICK SPICS SPIKS SPUNK SQUAW TARDS
TITTY TURDS TWATS VULVA WANKS WANKY WHORE
