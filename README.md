# Lines Still to Record

A command that matches a learning app's script with its recorded takes. It reuses what still fits, and lists what each voice actor must record.
