file,status,character,language,delivery,text,lines
"","","Fox","en","slow","[A|sound]","letter-sound"
