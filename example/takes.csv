file,status,character,language,delivery,text,lines
en/001.wav,approved,Owl,en,warm,Hello friend.,
en/002.wav,approved,Owl,en,,I see one cat.,
en/003.wav,approved,Owl,en,,I see one cat.,
en/004.wav,unreviewed,Owl,en,,I see two cats.,
en/005.wav,approved,Owl,en,,I see one dog.,
en/006.wav,rejected,Owl,en,excited,Well done!,
en/007.wav,approved,Fox,en,slow,[A|name],
en/008.wav,approved,Fox,en,slow,[B|name],
en/009.wav,approved,Fox,en,slow,[b|sound],
es/001.wav,approved,Owl,es,,Veo una vaca.,
