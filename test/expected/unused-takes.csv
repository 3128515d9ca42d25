file,reason,character,language,delivery,text
en/002.wav,another take was chosen,Owl,en,,I see one cat.
en/005.wav,no line needs it,Owl,en,,I see one dog.
en/006.wav,rejected,Owl,en,excited,Well done!
