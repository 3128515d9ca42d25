file,status,character,language,delivery,text,lines
,,Owl,es,,Veo un gato.,count
,,Owl,es,,Veo dos gatos.,count
,,Owl,es,,Veo dos vacas.,count
