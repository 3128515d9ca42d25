line,items,file,status,character,language,delivery,text
welcome,,en/001.wav,approved,Owl,en,warm,"Hello, friend!"
count,animal=cat;number=1,en/003.wav,approved,Owl,en,,I see one cat.
count,animal=cat;number=2,en/004.wav,unreviewed,Owl,en,,I see two cats.
letter-name,letter=a,en/007.wav,approved,Fox,en,slow,[A|name]
letter-name,letter=b,en/008.wav,approved,Fox,en,slow,[B|name]
letter-sound,letter=b,en/009.wav,approved,Fox,en,slow,[B|sound]
count,animal=cow;number=1,es/001.wav,approved,Owl,es,,Veo una vaca.
