https://blog.example/figs#comments
https://blog.example/figs
https://app.example/#/tea
https://app.example/#/jam
