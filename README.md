# Family wedding album picks

An HTTP service that merges a couple's and their relatives' private photo choices into one album.
