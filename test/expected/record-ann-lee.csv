file,status,character,language,delivery,text,lines
,,Owl,en,,I see one cow.,count
,,Owl,en,,I see two cows.,count
,,Owl,en,excited,Well done!,count-done / letters-done
