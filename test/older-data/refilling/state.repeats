¡Ðâ¶çþ^T\"p[‚e]6{;zÕ{ŽûÒ¼}\ž£½®c‡