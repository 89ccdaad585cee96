// Adding a contract.
import tasks
import server/scenarios { anonymous }
import /src/main { with_server }
import ./helpers/callers { admin }
import ./helpers/replies { expect_refusal, field_names }
import ./helpers/requests { add_contract, add_example }

with main

test "a contract number is used once" {
  with_server(() => {
    staff = admin()
    expect add_contract(anonymous(), "A-1").status() == 401
    added = add_contract(staff, "A-1", schedule: "[0.07, 0.06125]")
    expect added.status() == 201 and added.json_at("schedule") == "[0.070000,0.061250]"
    again = add_contract(staff, "A-1")
    expect_refusal(again, 409, "taken")
    expect staff.get("/contracts/A-1").body == added.body

    racing = tasks.map_index(3, _ => add_contract(staff, "A-2"))
    expect racing.count(reply => reply.status() == 201) == 1
    expect racing.count(reply => reply.status() == 409 and reply.text_at("code") == "taken") == 2
  })
}

test "a contract's terms have to make sense" {
  with_server(() => {
    staff = admin()
    for schedule in ["[0.05, 0.06]", "[7, 6]", "[-0.01]", "[0.0000001]"] {
      expect add_contract(staff, "A-1", schedule: schedule).status() == 400
    }

    expect add_contract(staff, "A-1", free_rate: "10").status() == 400
    expect add_contract(staff, "A/1").status() == 400
    expect add_contract(staff, "A-1", issued_on: "2027-03-02").status() == 422
    expect add_contract(staff, "A-1", issued_on: "2027-03-01", schedule: "[]").status() == 201
  })
}

test "a contract may have a number of 64 characters, whose case matters, and 100 rates" {
  with_server(() => {
    staff = admin()
    for id in ["", "x".repeat(65), "é"] { expect add_contract(staff, id).status() == 400 }
    for id in ["x".repeat(64), "a_1", "A_1"] { expect add_contract(staff, id).status() == 201 }
    expect add_contract(staff, "B", schedule: "[{"1,".repeat(100)}0]").status() == 400
    expect add_contract(staff, "B", schedule: "[{"1,".repeat(99)}0]").status() == 201
  })
}

test "a contract is shown the same whatever the query, and an unknown one is 404 with no code" {
  with_server(() => {
    staff = admin()
    add_example(staff, "A-1")
    expect staff.get("/contracts/A-1?on=2020-01-01").body == staff.get("/contracts/A-1").body

    unknown = staff.get("/contracts/A-9")
    expect unknown.status() == 404 and field_names(unknown) == ["error"]
  })
}
