#!/bin/sh
# Runs the README's example with the built program, $PROGRAM. It starts in an empty folder.
set -eu

mkdir -p drive/site drive/brand drive/budget drive/party claims teams
touch drive/site/index.html drive/budget/2027.ods drive/party/quiz.odt
echo logo > drive/brand/logo.svg
ln -s ../brand/logo.svg drive/site/logo.svg
printf 'own site\nown budget\ncopy brand\n' > claims/web.claims
printf 'own brand\nown budget\nrefer site\n' > claims/design.claims

cat > expected <<'END'
move      brand/ to design
move      site/ to web
refer     site/ for design
repoint   site/logo.svg from ../brand/logo.svg to ../../../design/owned/brand/logo.svg
copy      brand/ to web
disputed  budget/ between design, web
unclaimed party/
END

"$PROGRAM" plan drive claims teams > planned
diff expected planned
test -z "$(ls -A teams)"

"$PROGRAM" apply drive claims teams > applied
diff expected applied
test "$(echo drive/*)" = 'drive/budget drive/party'
test "$(cd teams && echo */*)" = 'design/owned design/references web/copies web/owned'
test "$(cat teams/design/references/site/logo.svg)" = logo

printf 'own brand\ncopy site/index.html\n' > claims/press.claims
printf 'release brand\nown budget\nrefer site\n' > claims/design.claims

cat > expected <<'END'
hand      brand/ from design to press
repoint   web/owned/site/logo.svg (in the teams' folder) from ../../../design/owned/brand/logo.svg to ../../../press/owned/brand/logo.svg
copy      site/index.html to press
disputed  budget/ between design, web
unclaimed party/
END

"$PROGRAM" plan --late drive claims teams > planned
diff expected planned
"$PROGRAM" apply --late drive claims teams > applied
diff expected applied
test -z "$(ls -A teams/design/owned)"
test "$(cat teams/design/references/site/logo.svg)" = logo

"$PROGRAM" apply drive claims teams --index > applied
test "$(tail -n 1 applied)" = 'index     3 listed in index.txt'
test "$(grep logo teams/index.txt)" = "$(printf 'brand/logo.svg\tpress\nsite/logo.svg\tweb')"
