V╦к8ЙrВ┐Ы╓J╖wй┴П`хЮ╜bд1ЗVод\Бn╨╧/