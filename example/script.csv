line,character,language,delivery,text
welcome,Owl,en,warm,"Hello, friend!"
count,Owl,en,,I see {number} {animal by number.form}.
letter-name,Fox,en,slow,[{letter}|name]
letter-sound,Fox,en,slow,[{letter}|sound]
count-done,Owl,en,excited,Well done!
letters-done,Owl,en,excited,Well done!
count,Owl,es,,Veo {number by animal.gender} {animal by number.form}.
