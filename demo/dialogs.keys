// An open dialog comes before whatever is behind it.
priority 10

escape      -> dialog.cancel when dialog
enter       -> dialog.accept when dialog and dialog != find
enter       -> find.next when dialog == find
shift+enter -> find.previous when dialog == find
alt+c       -> find.match_case when dialog == find
