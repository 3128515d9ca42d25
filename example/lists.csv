list,language,item,text,plural,feminine,form,gender
number,en,1,one,,,text,
number,en,2,two,,,plural,
animal,en,cat,cat,cats,,,
animal,en,cow,cow,cows,,,
letter,en,a,A,,,,
letter,en,b,B,,,,
number,es,1,un,,una,text,
number,es,2,dos,,dos,plural,
animal,es,cat,gato,gatos,,,text
animal,es,cow,vaca,vacas,,,feminine
