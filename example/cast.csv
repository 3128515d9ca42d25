character,language,actor
Owl,en,Ann Lee
Fox,en,Ben Okafor
Owl,es,Inés Ruiz
