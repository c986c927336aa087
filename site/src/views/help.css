.help { width: min(600px, 100% - 32px) }
header { display: flex; align-items: center; justify-content: space-between }
h2 { margin: 0; font-size: 17px }
ol { margin: 8px 0; padding-left: 20px }
li + li { margin-top: 4px }
